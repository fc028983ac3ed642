// Chooses which peer to ask next, and for which block.

part of swarm

// The peer that has waited longest goes first. That spreads a few blocks over all who have them,
// and a peer that gives a block back can't take it again ahead of the others, even by reconnecting.
fn Download.next_request(edit self) -> (Peer, Block)? {
  claim if result is some((peer, block)) {
    (old self).is_willing(peer, block.piece) and @is_missing(block)
  }

  claim if result is some((peer, block)) {
    (old self).is_free_for(peer, block.piece) and @has_holds_after(old self, peer, block.piece)
  } else {
    identical(@holds, old @holds)
  }

  claim @keeps_blocks_and_adds_no_offers(old self)
  claim @has_same_failures(old self) and @has_timed_new_holds(old self)
  claim if result is some((peer, block)) {
    @has_timed_request(old self, peer, block)
  } else {
    identical(@request_timers, old @request_timers)
  }

  // Each pass either returns, or puts one peer to sleep.
  for _ in 0..@awake.size {
    peer = (try @awake.pop_first()).value
    if @choose(peer) is some((piece, index)) { return (peer, @assign(peer, piece, index)) }
  }

  none
}

// Returns a piece, and the index of one of its blocks.
fn Download.choose(edit self, peer: Peer) -> (Size, Size)? {
  claim if result is some((piece, _)) { @is_willing(peer, piece) and @is_free_for(peer, piece) }
  claim if result is some((piece, index)) { @is_wanted(piece, index) }

  if not @sources[peer].has_room() { return none }

  if @best_partial(peer) is some(piece) {
    return (piece, @started[piece].first_unasked else panic("the piece is unfilled"))
  }

  if @rarity.rarest(peer, @sources[peer].offers) is some(piece) { return (piece, 0) }
  if @missing_blocks <= @options.endgame_blocks { @best_duplicate(peer) } else { none }
}

// Returns the most urgent of the started pieces that a peer can help with.
fn Download.best_partial(self, peer: Peer) -> Size? {
  claim if result is some(piece) { @is_willing(peer, piece) and @is_free_for(peer, piece) }

  if @holds.focuses.get(peer) is some(focus)
      and @started[focus].first_unasked is not none
      and @may_help_with(peer, focus) {
    return focus
  }

  // A lane's pieces are narrowed 64 at a time, but `may_help_with` has the last word on each. The
  // open lane can have a kept piece, since it isn't refiled when an overdue keeper delivers
  // another.
  source = @sources[peer]
  @lanes.most_urgent(
    peer,
    (is_own, row, pieces) => @helps_in(source, row, pieces, is_own),
    piece => @may_help_with(peer, piece),
  )
}

// Returns the block that the fewest other peers are being asked for. A piece that has failed is
// left out, since duplicates would mix its suppliers.
fn Download.best_duplicate(self, peer: Peer) -> (Size, Size)? {
  claim if result is some((piece, index)) { @is_willing(peer, piece) and @is_wanted(piece, index) }
  claim if result is some((piece, _)) { @is_free_for(peer, piece) }

  source = @sources[peer]
  var best: (Size, Size)? = none, fewest: Int = @options.endgame_copies
  for piece, attempt in @started {
    if attempt.is_full() or attempt.has_failed() { continue }
    if not @may_help_with(peer, piece) { continue }
    for index, slot in attempt.slots {
      :missing(copies) = slot else continue
      if copies >= fewest or source.requests.has(@layout.block(piece, index)) { continue }
      best = (piece, index)
      fewest = copies
    }
  }

  best
}

// Says whether a peer can serve a started piece, and needn't leave it to another.
fn Download.may_help_with(self, peer: Peer, piece: Size) -> Bool {
  claim if result { @is_willing(peer, piece) and @is_free_for(peer, piece) }

  owner = @reservation_of(piece)?.peer()
  if owner is some(other) and other != peer { return false }

  @helps_in(@sources[peer], row_of(piece), bit_of(piece), is_own: owner == peer) != 0
}

// Of some started pieces in one row, returns those that a peer can serve and needn't give way on.
// It never gives way on those that are reserved for it, since nobody else may be asked.
//
// A peer that's overdue gives way, or a dead one could be handed the block that it timed out on,
// again and again. That goes by who failed a request last, and not by how many, since a count can
// be reset by reconnecting. So a peer only loses its place by having its turn, and never while it
// waits.
fn Download.helps_in(self, source: Source, row: Size, pieces: Bits, is_own: Bool) -> Bits {
  claim if result != 0 { (pieces & source.serves_in(row)) != 0 }

  var left = pieces & source.serves_in(row)
  if left == 0 or is_own or not source.is_overdue { return left }

  failed_at = source.last_failed_request_at
  for _, other in @sources {
    if other.last_failed_request_at < failed_at { left &= ~other.serves_in(row) }
    if left == 0 { break }
  }

  left
}

fn Download.assign(edit self, peer: Peer, piece: Size, index: Size) -> Block {
  proved require @is_wanted(piece, index) and @is_free_for(peer, piece) and @sources.has(peer)
  claim @has_holds_after(old self, peer, piece) and @has_same_failures(old self)
  claim @has_timed_request(old self, peer, result) and @has_timed_new_holds(old self)
  claim result.piece == piece and @is_missing(result)
  claim @keeps_blocks_and_adds_no_offers(old self)

  if not @started.has(piece) { @start(piece) }
  block = @layout.block(piece, index)
  now = next_stamp(edit @last_stamp)
  @started[piece].ask(index, peer, now)
  if @needs_keeper(piece) { @lanes.set_keeper(piece, peer) }
  @refile(piece)
  @add_request(peer, block, now)
  @hold_if_due(piece)
  block
}

fn Download.add_request(edit self, peer: Peer, block: Block, now: Stamp) {
  proved require @asker_count(block) < @copies_of(block)
  claim @has_no_new_offers(old self) and @has_timed_request(old self, peer, block)

  edit source = @sources[peer]
  source.requests.add(block)
  if @options.has_clock { @request_timers.start((peer, block), @now) }
  source.waiting_since = now
  line_up(edit @awake, peer, source)
}
