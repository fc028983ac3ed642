// Counts the peers that offer each piece, and finds the rarest piece that's still to be started.

import bitset { BitSet }
import random
import ./level { Level }

// `levels[n]` has the unstarted pieces that n peers offer. So a count changes in constant time, and
// a search compares a level with a peer's offers 64 pieces at a time.
pub type Rarity { counts: List<Size>, levels: List<Level>, unstarted: BitSet, rng: random.Rng }
  claim every count, level in @levels {
    every piece: Int {
      if level.pieces.has(piece) { @unstarted.has(piece) and @counts.get(piece) == count }
    }
  }

pub spec fn Rarity.is_unstarted(self, piece: Int) -> Bool { @unstarted.has(piece) }

// At first no piece is offered, and none is started.
pub fn Rarity.new(piece_count: Size, seed: Int) -> Rarity {
  claim every piece: Int { result.is_unstarted(piece) == (0 <= piece < piece_count) }

  var unoffered = Level.new()
  for piece in 0..piece_count { unoffered.add(piece) }
  Rarity {
    counts: List.filled(piece_count, 0),
    levels: [unoffered],
    unstarted: BitSet.new().complement(piece_count),
    rng: random.new(seed),
  }
}

pub fn Rarity.offer_count(self, piece: Size) -> Size { @counts[piece] }

pub fn Rarity.add_offer(edit self, piece: Size) { @set_count(piece, @counts[piece] + 1) }

pub fn Rarity.remove_offer(edit self, piece: Size) { @set_count(piece, @counts[piece] - 1) }

// Leaves a piece out of searches. Its offers are still counted.
pub fn Rarity.mark_started(edit self, piece: Size) {
  claim every other: Int {
    @is_unstarted(other) == ((old self).is_unstarted(other) and other != piece)
  }

  if not @unstarted.has(piece) { return }
  @leave_level(piece)
  @unstarted.remove(piece)
}

pub fn Rarity.mark_unstarted(edit self, piece: Size) {
  claim every other: Int {
    @is_unstarted(other) == ((old self).is_unstarted(other) or other == piece)
  }

  if @unstarted.add(piece) { @enter_level(piece) }
}

// Returns one of the rarest unstarted pieces among a peer's offers. Ties are broken at random, so
// that downloaders who see the same offers end up with different pieces to trade.
pub fn Rarity.rarest(edit self, offers: BitSet) -> Size? {
  claim if result is some(piece) { offers.has(piece) and @is_unstarted(piece) }

  if not offers.has_any(@unstarted) { return none }

  for level in @levels[1..] {
    if level.draw(offers, edit @rng) is some(piece) { return piece }
  }

  panic("every offer is counted")
}

fn Rarity.set_count(edit self, piece: Size, count: Size) {
  is_unstarted = @unstarted.has(piece)
  if is_unstarted { @leave_level(piece) }
  @counts[piece] = count
  if is_unstarted { @enter_level(piece) }
}

fn Rarity.enter_level(edit self, piece: Size) {
  proved require @is_unstarted(piece)

  count = @counts[piece]
  if count >= @levels.size { @levels.grow_to(count + 1, Level.new()) }
  @levels[count].add(piece)
}

fn Rarity.leave_level(edit self, piece: Size) {
  claim every level in @levels { not level.pieces.has(piece) }

  @levels[@counts[piece]].remove(piece)
}
