// Counts the peers that offer each piece, and finds the rarest piece that's still to be started.

import bitset { BitSet }
import random
import ./level { Level }
import ./peers { Peer }

pub type Rarity {
  counts: List<Size>,

  // `levels[n]` has the unstarted pieces that n peers offer, so a count changes in constant time.
  levels: List<Level>,
  unstarted: BitSet,

  // A peer offers nothing in the levels below its floor, and nothing unstarted if it has none. So
  // it doesn't search through the rarer pieces that it lacks again for each request.
  floors: Map<Peer, Size> = Map(),
  rng: random.Rng,
}
  claim every count, level in @levels {
    every piece: Size {
      if level.has(piece) { @unstarted.has(piece) and @counts.get(piece) == count }
    }
  }

pub spec fn Rarity.is_unstarted(self, piece: Int) -> Bool { @unstarted.has(piece) }

// At first no piece is offered, and none is started.
pub fn Rarity.new(piece_count: Size, seed: Int) -> Rarity {
  claim every piece: Int { result.is_unstarted(piece) == (0 <= piece < piece_count) }

  var unoffered = Level.new()
  for piece in 0..piece_count {
    invariant every other: Size { unoffered.has(other) == (other < piece) }

    unoffered.add(piece)
  }

  Rarity {
    counts: List.filled(piece_count, 0),
    levels: [unoffered],
    unstarted: BitSet.new().complement(piece_count),
    rng: random.new(seed),
  }
}

pub fn Rarity.offer_count(self, piece: Size) -> Size { @counts[piece] }

pub fn Rarity.add_offer(edit self, peer: Peer, piece: Size) {
  @set_count(piece, @counts[piece] + 1)
  if @unstarted.has(piece) { @lower_floor(peer, piece) }
}

// Takes back some of one peer's offers, so no piece falls by more than one level.
pub fn Rarity.remove_offers(edit self, pieces: [Size]) {
  for piece in pieces { @set_count(piece, @counts[piece] - 1) }
  if pieces.any(piece => @unstarted.has(piece)) {
    for _, edit floor in @floors { floor = max(floor - 1, 1) }
  }
}

// This is for a peer that offers no unstarted piece, because it has left or all of its pieces have
// been started.
pub fn Rarity.drop_floor(edit self, peer: Peer) { @floors.swap_remove(peer) }

// Leaves a piece out of searches. Its offers are still counted.
pub fn Rarity.mark_started(edit self, piece: Size) {
  claim every other: Int {
    @is_unstarted(other) == ((old self).is_unstarted(other) and other != piece)
  }

  if not @unstarted.has(piece) { return }
  @leave_level(piece)
  @unstarted.remove(piece)
}

pub fn Rarity.mark_unstarted(edit self, piece: Size, offered_by: [Peer]) {
  claim every other: Int {
    @is_unstarted(other) == ((old self).is_unstarted(other) or other == piece)
  }

  if @unstarted.add(piece) { @enter_level(piece) }
  for peer in offered_by { @lower_floor(peer, piece) }
}

// Returns one of the rarest unstarted pieces among a peer's offers. Ties are broken at random, so
// that downloaders who see the same offers end up with different pieces to trade.
pub fn Rarity.rarest(edit self, peer: Peer, offers: BitSet) -> Size? {
  claim if result is some(piece) { offers.has(piece) and @is_unstarted(piece) }

  floor = try @floors.get(peer)
  if @levels[floor].draw(offers, edit @rng) is some(piece) { return piece }
  if not offers.has_any(@unstarted) {
    @drop_floor(peer)
    return none
  }

  for count in floor + 1..@levels.size {
    if @levels[count].draw(offers, edit @rng) is some(piece) {
      @floors[peer] = count
      return piece
    }
  }

  panic("every offer is counted, and none is below the floor")
}

fn Rarity.lower_floor(edit self, peer: Peer, piece: Size) {
  edit floor = @floors.get_or_insert(peer, @counts[piece])
  floor = min(floor, @counts[piece])
}

fn Rarity.set_count(edit self, piece: Size, count: Size) {
  is_unstarted = @unstarted.has(piece)
  if is_unstarted { @leave_level(piece) }
  @counts[piece] = count
  if is_unstarted { @enter_level(piece) }
}

fn Rarity.enter_level(edit self, piece: Size) {
  proved require @is_unstarted(piece)

  count = @counts[piece]
  if count >= @levels.size { @levels.grow_to(count + 1, Level.new()) }
  @levels[count].add(piece)
}

fn Rarity.leave_level(edit self, piece: Size) {
  claim every level in @levels { not level.has(piece) }

  @levels[@counts[piece]].remove(piece)
}
