// Downloads one file from many peers. It decides which blocks to request from whom, and leaves the
// network, the disk and the clock to its caller.
//
// Report what happens with a Download's methods, and then call `next_action` until it returns none.

pub module

part choosing

import bitset { BitSet }
import ./attempts { Attempt }
import ./layout as layouts
import ./peers { Source }
import ./rarity { Rarity }

pub type Block = layouts.Block
pub type Layout = layouts.Layout
pub type LayoutError = layouts.LayoutError
pub type Peer = peers.Peer
pub type Count = peers.Count

pub data Options {
  queue_size: Count = 16,  // How many requests a peer has at once.
}

// What the caller should do.
pub type Action =
  | request(Peer, Block)
  | check(Int)  // This piece has all its blocks. Check it, and call `checked`.

// A report that's rejected changes nothing.
pub type ReportError = no_such_piece(Int) | not_ready_to_check(Int)

ReportError is Shown {
  fn text(self) -> Text {
    match self {
      :no_such_piece(piece) => "the file has no piece {piece}"
      :not_ready_to_check(piece) => "piece {piece} isn't waiting for a check"
    }
  }
}

// Each piece is either unstarted (in `rarity`), in `started` or in `complete`.
pub type Download {
  pub readonly layout: Layout,
  options: Options,
  rarity: Rarity,
  started: Map<Size, Attempt> = Map(),
  complete: BitSet = BitSet.new(),
  pub readonly complete_count: Size = 0,
  sources: Map<Peer, Source> = Map(),

  // The started pieces that have a block that nobody is being asked for.
  unfilled: Set<Size> = Set(),

  // The peers that there may be a request for. The others are full, or have nothing that's needed,
  // and aren't looked at until that could have changed.
  awake: Set<Peer> = Set(),
  turn: Size = 0,

  // What the caller is still to be told.
  to_check: Set<Size> = Set(),
}

// The seed breaks ties between equally rare pieces. Give each download a random one, or everyone
// will fetch the same pieces first, and have nothing to trade.
pub fn Download.new(layout: Layout, seed: Int, options: Options = Options {}) -> Download {
  Download { layout, options, rarity: Rarity.new(layout.piece_count(), seed) }
}

pub fn Download.is_complete(self, piece: Int) -> Bool { @complete.has(piece) }

pub fn Download.is_done(self) -> Bool { @complete_count == @layout.piece_count() }

// Returns the next thing to do, or none if there's nothing until the next report. A request counts
// as sent once it's returned.
pub fn Download.next_action(edit self) -> Action? {
  if pop(edit @to_check) is some(piece) { return :check(piece) }
  (peer, block) = try @next_request()
  :request(peer, block)
}

// Reports that a peer has these pieces, as well as any that it offered before.
pub fn Download.offered(edit self, peer: Peer, pieces: [Int]) fails ReportError {
  for piece in pieces {
    if not @layout.has_piece(piece) { fail :no_such_piece(piece) }
  }

  for piece in pieces { @add_offer(peer, piece) }
}

// Reports that a peer has the whole file.
pub fn Download.offered_all(edit self, peer: Peer) {
  for piece in 0..@layout.piece_count() { @add_offer(peer, piece) }
}

// Sets how many requests one peer has at once. A fast or distant peer needs more to keep it busy.
pub fn Download.set_queue_size(edit self, peer: Peer, size: Count) {
  @source(peer).queue_size = size
  @awake.add(peer)
}

// Reports a block that a peer sent, and returns whether to store it. Only store it if this returns
// true, since anything else could overwrite good data, and get the wrong peer blamed.
pub fn Download.received(edit self, peer: Peer, block: Block) -> Bool {
  edit source = @sources.get(peer) else return false
  if not source.requests.swap_remove(block) { return false }
  @awake.add(peer)

  edit attempt = @started[block.piece]
  attempt.supply(block.offset / @layout.block_size, peer)
  if attempt.is_full() { @to_check.add(block.piece) }
  true
}

// Reports the result of checking a piece. One that fails is fetched again.
pub fn Download.checked(edit self, piece: Int, passed: Bool) fails ReportError {
  if not @layout.has_piece(piece) { fail :no_such_piece(piece) }
  if @started.get(piece)?.is_full() != true { fail :not_ready_to_check(piece) }

  @to_check.swap_remove(piece)
  if passed {
    @started.swap_remove(piece)
    @complete.add(piece)
    @complete_count += 1
  } else {
    @started[piece].retry()
    @unfilled.add(piece)
    @wake_all()
  }
}

// A peer joins when it's first mentioned.
fn Download.source(edit self, peer: Peer) -> edit Source {
  @sources.get_or_insert(peer, Source { queue_size: @options.queue_size })
}

fn Download.add_offer(edit self, peer: Peer, piece: Size) {
  if not @source(peer).offers.add(piece) { return }
  @rarity.add_offer(piece)
  if not @complete.has(piece) { @awake.add(peer) }
}

fn Download.wake_all(edit self) {
  for peer, _ in @sources { @awake.add(peer) }
}

fn pop<T: Key + Copy>(edit set: Set<T>) -> T? {
  if set.is_empty() { return none }
  item = copy set.key_at(0)
  set.swap_remove(item)
  item
}
