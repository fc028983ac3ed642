// Downloads one file from many peers. It decides which blocks to request from whom, and leaves the
// network and the disk to its caller, who also tells it the time.
//
// Report what happens with a Download's methods, and then call `next_action` until it returns none.
// This file has the state and the public calls, and each of its parts has the rules for one job.

pub module

part checking, choosing, disputing, expiring, filing, joining
part keeping, receiving, recovering, resuming, terms, waking

import bitset { BitSet }
import sorted { SortedMap }
import ./attempts { Attempt, Slot }
import ./blame { Digest, Evidence }
import ./holds { Holds }
import ./lanes { Lanes, Reservation }
import ./layout as layouts
import ./peers { Queue, Source, Stamp, next_stamp }
import ./rarity { Rarity }
import ./record { Progress }
import ./rows { Bits, bit_of, row_of }
import ./speed { Time }
import ./suppliers { Suppliers }
import ./timers { Timers }

pub type Block = layouts.Block
pub type Layout = layouts.Layout
pub type LayoutError = layouts.LayoutError
pub type ResumeError = record.ResumeError
pub type Peer = peers.Peer
pub type Count = peers.Count

pub data Options {
  // How many requests a peer has at once, while the clock is off.
  queue_size: Count = 16,

  // Once no more than this many blocks are missing, a peer with nothing else to fetch duplicates
  // other peers' requests, so that a slow one can't hold up the end. Use 0 to turn that off.
  endgame_blocks: Size = 32,

  // How many peers may then be asked for one block.
  endgame_copies: Count = 2,

  // Turns the clock on, so that `set_time` isn't ignored. The options below only count if it's on.
  has_clock: Bool = false,

  // A peer has one more request than its speed, up to this many.
  queue_limit: Count = 250,

  // How many milliseconds a request has, from when it's returned.
  request_timeout: Count = 30_000,

  // How many milliseconds a hold has, from when it began or a block of its piece was last stored.
  hold_timeout: Count = 120_000,
}

// What the caller should do.
pub type Action =
  | request(Peer, Block)
  | cancel(Peer, Block)
  | check(Int)       // This piece has all its blocks. Check it, and call `checked`.
  | distrust(Peer)   // This peer supplied corrupt data, and won't be asked for anything again.
  | hold(Peer, Int)  // Only this peer will be asked for this piece. With no clock, start a timer.

// A report that's rejected changes nothing.
pub type ReportError = no_such_piece(Int) | not_ready_to_check(Int) | wrong_size(Int)

ReportError is Shown {
  fn text(self) -> Text {
    match self {
      :no_such_piece(piece) => "the file has no piece {piece}"
      :not_ready_to_check(piece) => "piece {piece} isn't waiting for a check"
      :wrong_size(piece) => "the bytes given for piece {piece} aren't of that piece's size"
    }
  }
}

// Each piece is either unstarted (in `rarity`), in `started` or in `complete`.
pub type Download {
  pub readonly layout: Layout,
  options: Options,
  rarity: Rarity,
  started: Map<Size, Attempt> = Map(),
  complete: BitSet = BitSet.new(),
  pub readonly complete_count: Size = 0,
  missing_blocks: Size,  // Those of a piece that's being checked aren't missing.
  sources: Map<Peer, Source> = Map(),

  distrusted: Set<Peer> = Set(),

  // What peers sent for each piece that has failed, and is still to pass.
  evidence: Map<Size, Evidence> = Map(),

  // How many liars' blocks have been discarded from each piece that's still to pass. A discard can
  // leave a piece unstarted, so this isn't kept in its Attempt.
  discards: Map<Size, Size> = Map(),

  // This finds a liar's blocks. It takes time at every block, so it's only kept from the first liar
  // on.
  suppliers: Suppliers? = none,

  // The pieces that are disputed, and that only one peer may be asked for.
  holds: Holds = Holds.new(),

  // Who keeps each piece that has failed once, and the unfilled pieces that anyone offers.
  lanes: Lanes = Lanes.new(),

  // The peers that there may be a request for, by their `waiting_since`. The others are full, or
  // have nothing that's needed, and aren't looked at until that could have changed.
  awake: SortedMap<Stamp, Peer> = SortedMap.new(),
  last_stamp: Stamp = 0,

  // The latest time that was reported.
  now: Time = 0,

  // While the clock is on, each open request and each hold has a timer.
  request_timers: Timers<(Peer, Block)>,
  hold_timers: Timers<Size>,

  // The peers whose blocks were stored recently, and when, from the oldest on. Some may have left.
  to_age: Deque<(Time, Peer)> = Deque(),

  // What the caller is still to be told.
  to_cancel: Set<(Peer, Block)> = Set(),
  to_distrust: Set<Peer> = Set(),
  to_check: Set<Size> = Set(),
  to_announce: Set<Size> = Set(),  // These pieces are newly held.
}
  // No piece is in two of those states, and the file has each one.
  claim every piece: Int {
    if @complete.has(piece) { @layout.has_piece(piece) }
  }
  claim every piece, _ in @started { @layout.has_piece(piece) and not @complete.has(piece) }
  claim every piece: Size {
    if @rarity.is_unstarted(piece) {
      @layout.has_piece(piece) and not @complete.has(piece) and not @started.has(piece)
    }
  }

  // `complete_count` is how many of the file's pieces are complete.
  claim @complete_count == count_below(@complete, @layout.piece_count())

  claim every piece, attempt in @started { attempt.slots.size == @layout.blocks_in(piece) }

  // Each request is counted in its block's slot, and so is for a block that's missing.
  claim every block: Block { @asker_count(block) <= @copies_of(block) }

  // Only a full piece is to be checked, and only a distrusted peer is named, which isn't connected.
  claim every piece in @to_check { @has_every_block(piece) }
  claim every peer in @to_distrust { @distrusted.has(peer) }
  claim every peer in @distrusted { not @sources.has(peer) }

  // Only a started piece that's disputed is held, and never by a distrusted peer.
  claim every piece, holder in @holds.holders {
    @started.has(piece) and @is_disputed(piece) and not @distrusted.has(holder)
  }
  claim every piece in @to_announce { @holds.holders.has(piece) }

  // With the clock on, every open request and every hold has a timer, and nothing else does.
  claim every peer: Peer {
    every block: Block {
      @request_timers.is_running((peer, block)) == (@options.has_clock and @is_asked(peer, block))
    }
  }
  claim every piece: Size {
    @hold_timers.is_running(piece) == (@options.has_clock and @holds.holders.has(piece))
  }

  // None of them has outlived its timeout.
  claim @request_timers.timeout == @options.request_timeout
  claim @hold_timers.timeout == @options.hold_timeout
  claim not @request_timers.has_any_due(@now) and not @hold_timers.has_any_due(@now)

  // Only a request starts a request's timer. A hold's is also started by a check or a stored block.
  claim every pub method except [next_action] { @has_no_new_request_timers(old self) }
  claim every pub method except [next_action, checked, received] {
    @has_no_new_hold_timers(old self)
  }
  claim every pub method except [set_time] { @now == old @now }

  // No setback ends a hold, or changes how often a piece has failed.
  claim every pub method except [checked, gave_up, set_time, next_action] {
    identical(@holds, old @holds)
  }
  claim every pub method except [checked] { @has_same_failures(old self) }

  claim every pub method { @layout == old @layout and @options == old @options }

  // Only a check changes which pieces are complete.
  claim every pub method except [checked] {
    identical(@complete, old @complete) and @complete_count == old @complete_count
  }

  // Only an offer adds to what a peer counts as having offered.
  claim every pub method except [offered, offered_all] { @has_no_new_offers(old self) }

  // Only a check leads to blame, or to evidence.
  claim every pub method except [checked] {
    identical(@distrusted, old @distrusted) and identical(@evidence, old @evidence)
  }
  claim every pub method except [checked] { identical(@discards, old @discards) }

  // A peer only answers for a block once that was received from it.
  claim every pub method except [received] { @has_no_new_suppliers(old self) }

  // Only a check discards a stored block.
  claim every pub method except [received, checked] { @has_same_blocks(old self) }
  claim every pub method except [checked] { @keeps_full_pieces(old self) }

// The seed breaks ties between equally rare pieces. Give each download a random one, or everyone
// will fetch the same pieces first, and have nothing to trade.
pub fn Download.new(layout: Layout, seed: Int, options: Options = Options {}) -> Download {
  claim result.complete_count == 0 and every piece: Int { not result.is_complete(piece) }
  claim result.knows_no_peers() and result.layout == layout
  claim result.options == options and result.now == 0

  Download {
    layout,
    options,
    rarity: Rarity.new(layout.piece_count(), seed),
    missing_blocks: layout.block_count(),
    request_timers: Timers.new(options.request_timeout),
    hold_timers: Timers.new(options.hold_timeout),
  }
}

// Carries on from what `resume_record` returned. Peers have to make their offers again.
pub fn Download.resume(
  layout: Layout,
  file_id: [u8],
  saved: [u8],
  seed: Int,
  options: Options = Options {},
) -> Download fails ResumeError {
  claim if succeeds { result.knows_no_peers() and result.layout == layout }
  claim if succeeds { result.options == options and result.now == 0 }
  claim every kept: Progress {
    if record.is_record_of(saved, kept, layout, file_id) { succeeds and result.has_progress(kept) }
  }

  progress = record.decode(saved, layout, file_id)
  var download = Download.new(layout, seed, options)
  download.restore(progress)
  download
}

// Returns a record of the complete pieces and the stored blocks. Make sure that those are on disk
// before you save it. `file_id` is anything that tells this file from others, such as its hash.
pub fn Download.resume_record(self, file_id: [u8]) -> List<u8> {
  claim any kept: Progress {
    @has_progress(kept) and record.is_record_of(result, kept, @layout, file_id)
  }

  record.encode(@progress(), @layout, file_id)
}

pub fn Download.is_complete(self, piece: Int) -> Bool { @complete.has(piece) }

pub fn Download.is_done(self) -> Bool {
  claim result == every piece in 0..@layout.piece_count() { @is_complete(piece) }

  @complete_count == @layout.piece_count()
}

pub fn Download.is_distrusted(self, peer: Peer) -> Bool { @distrusted.has(peer) }

// Returns how many blocks you were told to store from a peer in the last 2,000 milliseconds. It's 0
// if the peer isn't connected, or the clock is off.
pub fn Download.speed_of(self, peer: Peer) -> Size { @sources.get(peer)?.meter.speed else 0 }

// Returns the earliest time at which a request or a hold will run out, so report the time then.
// It's none if none ever will.
pub fn Download.deadline(self) -> Int? {
  claim every time: Time {
    (result is some(first) and first <= time) == @has_any_due(time)
  }

  hold = @hold_timers.deadline()
  request = @request_timers.deadline() else return hold
  min(request, hold else request)
}

// Returns the next thing to do, or none if there's nothing until the next report. A request counts
// as sent once it's returned.
pub fn Download.next_action(edit self) -> Action? {
  claim if result is some(:request(peer, block)) {
    (old self).has_offered(peer, block.piece) and (old self).is_willing(peer, block.piece)
  }

  claim if result is some(:request(peer, _)) { not @is_distrusted(peer) }
  claim if result is some(:request(_, block)) { @is_missing(block) }
  claim if result is some(:check(piece)) { @layout.has_piece(piece) and @has_every_block(piece) }
  claim if result is some(:distrust(peer)) { @is_distrusted(peer) }
  claim if result is some(:hold(peer, piece)) { @holder_of(piece) == peer }

  // No other peer is asked for a piece while it's held, and only a request begins a hold.
  claim if result is some(:request(peer, block)) {
    (old self).is_free_for(peer, block.piece) and @has_holds_after(old self, peer, block.piece)
  } else {
    identical(@holds, old @holds)
  }

  // The timers of a request, and of a hold that it begins, start when it's returned.
  claim if result is some(:request(peer, block)) {
    @has_timed_request(old self, peer, block)
  } else {
    identical(@request_timers, old @request_timers)
  }

  claim @has_timed_new_holds(old self)

  // Cancellations come first, since the same block may be requested from the same peer again.
  if pop(edit @to_cancel) is some((peer, block)) { return :cancel(peer, block) }
  if pop(edit @to_distrust) is some(peer) { return :distrust(peer) }
  if pop(edit @to_check) is some(piece) { return :check(piece) }
  if pop(edit @to_announce) is some(piece) { return :hold(@holds.holders[piece], piece) }
  (peer, block) = try @next_request()
  :request(peer, block)
}

// Reports the time, in milliseconds since this download was made or resumed. Everything else
// happens at the latest time reported. This is ignored if it's earlier, or the clock is off.
pub fn Download.set_time(edit self, now: Int) {
  claim @now == if @options.has_clock { max(now, old @now) } else { old @now }
  claim if @now == old @now { identical(self, old self) }

  // It ends just the requests and holds whose timeouts have passed.
  claim every peer: Peer {
    every block: Block {
      @is_asked(peer, block)
        == ((old self).is_asked(peer, block) and not (old self).is_request_due(peer, block, @now))
    }
  }

  claim every piece: Size {
    @holder_of(piece)
      == if (old self).is_hold_due(piece, @now) { none } else { (old self).holder_of(piece) }
  }

  if not @options.has_clock or now <= @now { return }

  @time_out_requests(now)
  @give_up_on_holders(now)
  @now = now
  @age_speeds()
}

// Reports that a peer has these pieces, as well as any that it offered before.
pub fn Download.offered(edit self, peer: Peer, pieces: [Int]) fails ReportError {
  claim fails == pieces.any(piece => not @layout.has_piece(piece))
  claim if fails { identical(self, old self) }
  claim @adds_only_offers_by(old self, peer, offer => pieces.has(offer))

  for piece in pieces {
    if not @layout.has_piece(piece) { fail :no_such_piece(piece) }
  }

  _ = @join(peer)
  for piece in pieces {
    invariant @adds_only_offers_by(old self, peer, offer => pieces.has(offer))

    @add_offer(peer, piece)
  }

  if pieces.any(piece => not @complete.has(piece)) { @wake(peer) }
}

// Reports that a peer has the whole file.
pub fn Download.offered_all(edit self, peer: Peer) {
  claim @adds_only_offers_by(old self, peer, _ => true)

  _ = @join(peer)
  for piece in 0..@layout.piece_count() {
    invariant @adds_only_offers_by(old self, peer, _ => true)

    @add_offer(peer, piece)
  }

  @wake(peer)
}

// Sets how many requests one peer has at once, whatever its speed. With the clock off, a fast or
// distant peer needs more to keep it busy.
pub fn Download.set_queue_size(edit self, peer: Peer, size: Count) {
  edit source = @join(peer) else return
  source.queue = :fixed(size)
  @wake(peer)
}

// Reports a block that a peer sent, and returns whether to store it. Only store it if this returns
// true, since anything else could overwrite good data, and get the wrong peer blamed. A block that
// a partial piece is missing may be stored even if the peer has no open request for it.
pub fn Download.received(edit self, peer: Peer, block: Block) -> Bool {
  claim result == ((old self).is_asked(peer, block) or (old self).is_welcome(peer, block))
  claim result or identical(self, old self)
  claim if result { @has_timed_hold(old self, block.piece) }

  // No request for a stored block stays open, and no other request ends.
  claim if result { @has_ended_requests_for(old self, block) }

  // A block doesn't undo a pause or a refusal, or start a piece. Nor does it change how often any
  // piece has failed, or who was last asked for it.
  claim @has_same_willingness(old self) and @has_same_history(old self)

  // Nobody can spoil another peer's held piece without having been asked for that block.
  claim if result and not (old self).is_free_for(peer, block.piece) {
    (old self).is_asked(peer, block)
  }

  // It never says to write into a piece that's being checked, or has passed.
  claim if result {
    @layout.has_block(block)
      and not (old self).has_every_block(block.piece)
      and not (old self).is_complete(block.piece)
  }

  // A block to store was missing, and is now under this peer's name. No other block changes.
  claim if result {
    (old self).is_missing(block) and @has_supplied(peer, block.piece, @layout.index_of(block))
  }

  claim every piece: Size {
    every index: Size {
      @stored_at(piece, index) == (old self).stored_at(piece, index)
        or (result and piece == block.piece and index == @layout.index_of(block))
    }
  }

  was_asked = (@sources.get(peer) else return false).requests.swap_remove(block)
  if not was_asked and not @takes_late(peer, block) { return false }

  @request_timers.stop((peer, block))
  index = block.offset / @layout.block_size
  if @started[block.piece].asked_count(index) > Int(was_asked) { @cancel_duplicates(block) }
  @count_delivery(peer)
  @store(peer, block)
  if @hold_timers.is_running(block.piece) { @hold_timers.start(block.piece, @now) }

  @missing_blocks -= 1
  if @missing_blocks == @options.endgame_blocks { @wake_all() }
  true
}

// Reports that a peer turned a request down. It isn't asked for more of that piece until it offers
// it again, or `unpaused` is called.
pub fn Download.refused(edit self, peer: Peer, block: Block) {
  if not @end_request(peer, block) { return }

  @set_back(peer, fails_request: true)
  @suspend_offer(peer, block.piece)
  @unstart_if_untouched(block.piece)
  @wake_all()
}

// Reports that a request has taken too long, which cancels it. Until the peer delivers a block, it
// gets one request at a time, and leaves started pieces to peers that have gone longer without
// failing a request, apart from those that it holds.
pub fn Download.timed_out(edit self, peer: Peer, block: Block) {
  if @time_out(peer, block) { @wake_all() }
}

// Reports that a peer refuses everything for now, as when BitTorrent chokes. Its requests end, with
// no cancellations.
pub fn Download.paused(edit self, peer: Peer) {
  claim every piece: Int { not @is_willing(peer, piece) }

  edit source = @join(peer) else return
  source.is_paused = true
  @end_requests(peer)
}

// Reports that a peer is willing again, and forgets its refusals.
pub fn Download.unpaused(edit self, peer: Peer) {
  edit source = @sources.get(peer) else return
  source.is_paused = false
  for piece in replace(edit source.refused, BitSet.new()).list() { @add_offer(peer, piece) }
  @wake(peer)
}

// Reports that a peer has gone. Its requests end, with no cancellations, and its offers are
// forgotten. The blocks that it supplied are kept, and so are its holds.
pub fn Download.left(edit self, peer: Peer) {
  claim every piece: Int { not @has_offered(peer, piece) }

  @remove_source(peer)
  @to_cancel.retain(((other, _)) => other != peer)
}

// Reports that you've waited long enough for a piece's holder. The next peer to be asked for the
// piece then holds it. This is ignored unless that peer holds that piece now.
pub fn Download.gave_up(edit self, peer: Peer, piece: Int) {
  claim if (old self).holder_of(piece) != peer { identical(self, old self) }
  claim every other: Int {
    before = (old self).holder_of(other)
    @holder_of(other) == if other == piece and before == peer { none } else { before }
  }

  // It isn't a setback, and ends no request.
  claim identical(@sources, old @sources)

  if not @layout.has_piece(piece) or @holds.holders.get(piece) != peer { return }

  @end_hold(piece)
  @wake_all()
}

// Reports the result of checking a piece, along with the bytes that were checked. A piece that
// fails is fetched again. The bytes are only read if this piece has ever failed.
pub fn Download.checked(edit self, piece: Int, bytes: [u8], passed: Bool) fails ReportError {
  claim succeeds
    == (@layout.has_piece(piece)
      and (old self).has_every_block(piece)
      and bytes.size == @layout.size_of(piece))
  claim if fails { identical(self, old self) }
  claim every other: Int {
    @is_complete(other)
      == ((old self).is_complete(other) or (succeeds and passed and other == piece))
  }

  claim if succeeds {
    every peer: Peer {
      @is_distrusted(peer)
        == ((old self).is_distrusted(peer)
          or if passed {
            (old self).is_contradicted(peer, piece, bytes)
          } else {
            (old self).has_supplied_all(peer, piece)
          })
    }
  }

  claim if succeeds { @has_fair_evidence(old self, piece, bytes, passed) }

  // Another piece that's being checked keeps its blocks, even a liar's.
  claim @keeps_other_full_pieces(old self, piece)

  // None of a failed piece's blocks count as stored.
  claim if succeeds and not passed {
    every index: Size { not @has_block(piece, index) }
  }

  // A check ends its piece's hold, and a disputed piece that fails is held again.
  claim if succeeds {
    if passed { @holder_of(piece) is none } else { @has_hold_after_failure(old self, piece) }
  }

  claim @keeps_other_holds(old self, piece) and @keeps_other_failures(old self, piece)
  claim if succeeds { @has_timed_hold(old self, piece) }

  if not @layout.has_piece(piece) { fail :no_such_piece(piece) }
  if @started.get(piece)?.is_full() != true { fail :not_ready_to_check(piece) }
  if bytes.size != @layout.size_of(piece) { fail :wrong_size(piece) }

  @to_check.swap_remove(piece)
  @end_hold(piece)
  @lanes.drop_keeper(piece)
  if passed { @accept(piece, bytes) } else { @reject(piece, bytes) }
}

fn pop<T: Key + Copy>(edit set: Set<T>) -> T? {
  if set.is_empty() { return none }
  item = copy set.key_at(0)
  set.swap_remove(item)
  item
}
