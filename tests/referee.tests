// A slow, plain model of a download. It's told every report, and judges every action. It keeps the
// bytes that each peer sent, works everything out afresh each time, and calls none of the package.

import swarm { Action, Block, Options, Peer }

pub data Request { peer: Peer, block: Block }
pub data Delivery { peer: Peer?, block: Block, bytes: List<u8> }

pub data Member {
  queue_size: Int? = none,
  offers: Set<Int> = Set(),
  refused: Set<Int> = Set(),
  is_paused: Bool = false,
  is_overdue: Bool = false,
  stored_times: List<Int> = [],
  top_speed: Int = 0,
}

pub data Referee {
  blocks: List<Block>,
  options: Options,
  now: Int = 0,
  members: Map<Peer, Member> = Map(),
  line: List<Peer> = [],       // A peer goes to the back when it joins, and whenever it's asked.
  steadiest: List<Peer> = [],  // A peer goes to the back when it joins, or fails a request.
  requests: List<Request> = [],
  last_made_at: Map<Request, Int> = Map(),
  stored: List<Delivery> = [],
  rejected: List<Delivery> = [],
  complete: Set<Int> = Set(),
  started: Set<Int> = Set(),
  last_asked: Map<Int, Peer> = Map(),
  keepers: Map<Int, Peer> = Map(),  // These were last asked or chosen, with no setback since.
  failures: List<Int> = [],         // This has a piece once for each of its failed checks.
  discards: List<Int> = [],         // This has a piece once for each liar whose blocks it has lost.
  holders: Map<Int, Peer> = Map(),
  focuses: Set<Int> = Set(),  // These held pieces come first for their holders.
  last_held_or_stored_at: Map<Int, Int> = Map(),
  distrusted: Set<Peer> = Set(),
  owed: List<Action> = [],  // These are the actions that are due, other than requests.
}

pub fn Referee.judge(edit self, action: Action?) {
  match action {
    none => {
      expect @owed == []
      for peer, _ in @members { expect @best_blocks(peer) == [] }
    }
    some(:request(peer, block)) => {
      expect @best_blocks(peer).has(block)
      expect @owed == []
      expect @line.first_where(other => @best_blocks(other) != []) == peer
      move_to_back(edit @line, peer)
      @requests.push(Request { peer, block })
      @last_made_at[Request { peer, block }] = @now
      @started.add(block.piece)
      @last_asked[block.piece] = peer
      @keepers[block.piece] = peer
      if @is_disputed(block.piece) and not @holders.has(block.piece) { @hold(peer, block.piece) }
    }
    some(other) => {
      expect @owed.has(other)
      if other is :hold(_, _) { expect @owed.all(due => due is :hold(_, _)) }
      @owed.retain(due => due != other)
    }
  }
}

// Returns the blocks that it would be right to ask a peer for now.
fn Referee.best_blocks(self, peer: Peer) -> List<Block> {
  member = @members.get(peer) else return []
  limit = if member.is_overdue { 1 } else { member.queue_size else @usual_queue_size(peer) }
  if @requests.count(request => request.peer == peer) >= limit { return [] }

  missing = @blocks.filter(block => not @stored.any(delivery => delivery.block == block))
  allowed = missing.filter(block => @may_ask(peer, block.piece))
  fresh = allowed.filter(block => @copies(block) == 0)
  focused = fresh.filter(block => @focuses.has(block.piece))
  if not focused.is_empty() { return focused }

  partial = fresh.filter(block => @started.has(block.piece))
  if not partial.is_empty() {
    left = missing.map(block => block.piece)
    rarest = lowest(partial, block => @offer_count(block.piece))
    return lowest(rarest, block => left.count(piece => piece == block.piece))
  }

  if not fresh.is_empty() { return lowest(fresh, block => @offer_count(block.piece)) }
  if missing.size > @options.endgame_blocks { return [] }

  spare = allowed.filter(
    block => @copies(block) < @options.endgame_copies
      and not @has_failed(block.piece)
      and not @requests.has(Request { peer, block })
  )

  lowest(spare, block => @copies(block))
}

fn Referee.usual_queue_size(self, peer: Peer) -> Int {
  if not @options.has_clock { return @options.queue_size }
  min(@speed_of(peer) + 1, @options.queue_limit)
}

pub fn Referee.speed_of(self, peer: Peer) -> Int {
  member = @members.get(peer) else return 0
  if @options.has_clock { member.stored_times.count(time => time > @now - 2000) } else { 0 }
}

fn lowest(blocks: [Block], rank: fn(Block) -> Int) -> List<Block> {
  blocks.filter(block => blocks.all(other => rank(block) <= rank(other)))
}

fn Referee.may_ask(self, peer: Peer, piece: Int) -> Bool {
  able = @members.filter((_, member) => member.offers.has(piece) and not member.is_paused)
  if not able.has(peer) { return false }
  if not @started.has(piece) { return true }
  if @holders.get(piece) is some(holder) { return holder == peer }
  if able[peer].is_overdue and @steadiest.first_where(other => able.has(other)) != peer {
    return false
  }

  if not @has_failed(piece) or @is_disputed(piece) { return true }

  keeper = @keepers.get(piece) else return true
  keeper == peer or able.get(keeper)?.is_overdue != false
}

fn Referee.copies(self, block: Block) -> Int { @requests.count(request => request.block == block) }

fn Referee.offer_count(self, piece: Int) -> Int {
  @members.count((_, one) => one.offers.has(piece))
}

fn Referee.failure_count(self, piece: Int) -> Int { @failures.count(failed => failed == piece) }

fn Referee.has_failed(self, piece: Int) -> Bool { @failures.has(piece) }

fn Referee.is_disputed(self, piece: Int) -> Bool {
  @failure_count(piece) >= 2 or @discards.count(lost => lost == piece) >= 2
}

pub fn Referee.stored_of(self, piece: Int) -> List<Delivery> {
  @stored.filter(one => one.block.piece == piece).sorted_by(one => one.block.offset)
}

pub fn Referee.is_full(self, piece: Int) -> Bool {
  @stored_of(piece).size == @blocks.count(block => block.piece == piece)
}

// Adds a peer that's new, and returns false for one that's distrusted.
fn Referee.admit(edit self, peer: Peer) -> Bool {
  if @distrusted.has(peer) { return false }
  if not @members.has(peer) {
    @members[peer] = Member {}
    move_to_back(edit @line, peer)
    @set_back(peer)
  }

  true
}

fn Referee.set_back(edit self, peer: Peer) {
  move_to_back(edit @steadiest, peer)
  @keepers.retain((_, keeper) => keeper != peer)
}

fn move_to_back(edit peers: List<Peer>, peer: Peer) {
  peers.retain(other => other != peer)
  peers.push(peer)
}

pub fn Referee.set_time(edit self, now: Int) {
  if not @options.has_clock or now < @now { return }

  @now = now
  for request in copy @requests {
    if @end_of_request(request) <= now { @timed_out(request.peer, request.block) }
  }

  for piece, holder in copy @holders {
    if @end_of_hold(piece) <= now { @gave_up(holder, piece) }
  }
}

pub fn Referee.deadline(self) -> Int? {
  if not @options.has_clock { return none }
  ends = @requests.map(request => @end_of_request(request))
  (ends + @holders.keys().map(piece => @end_of_hold(piece))).min()
}

fn Referee.end_of_hold(self, piece: Int) -> Int {
  @last_held_or_stored_at[piece] + @options.hold_timeout
}

fn Referee.end_of_request(self, request: Request) -> Int {
  @last_made_at[request] + @options.request_timeout
}

pub fn Referee.offered(edit self, peer: Peer, pieces: [Int]) {
  if @admit(peer) { @members[peer].offers.extend(pieces) }
}

pub fn Referee.set_queue_size(edit self, peer: Peer, size: Int) {
  if @admit(peer) { @members[peer].queue_size = size }
}

// Returns whether the block should be stored.
pub fn Referee.received(edit self, peer: Peer, block: Block, bytes: [u8]) -> Bool {
  if not @end(peer, block) and not @takes_late(peer, block) { return false }

  @members[peer].is_overdue = false
  @members[peer].stored_times.push(@now)
  @members[peer].top_speed = max(@members[peer].top_speed, @speed_of(peer))
  @stored.push(Delivery { peer, block, bytes })
  @last_held_or_stored_at[block.piece] = @now
  for request in @requests {
    if request.block == block { @owed.push(:cancel(request.peer, block)) }
  }

  @requests.retain(request => request.block != block)
  if @is_full(block.piece) { @owed.push(:check(block.piece)) }
  true
}

fn Referee.takes_late(self, peer: Peer, block: Block) -> Bool {
  member = @members.get(peer) else return false
  if (@holders.get(block.piece) else peer) != peer { return false }
  if @failure_count(block.piece) >= 3 and @last_asked.get(block.piece) != peer { return false }

  (member.offers.has(block.piece) or member.refused.has(block.piece))
    and @started.has(block.piece)
    and @blocks.has(block)
    and not @stored.any(delivery => delivery.block == block)
}

pub fn Referee.refused(edit self, peer: Peer, block: Block) {
  if not @end(peer, block) { return }

  @members[peer].offers.swap_remove(block.piece)
  @members[peer].refused.add(block.piece)
  @set_back(peer)
  @forget_if_empty(block.piece)
}

pub fn Referee.timed_out(edit self, peer: Peer, block: Block) {
  if not @end(peer, block) { return }

  @members[peer].is_overdue = true
  @set_back(peer)
  @owed.push(:cancel(peer, block))
}

pub fn Referee.paused(edit self, peer: Peer) {
  if @admit(peer) { @members[peer].is_paused = true }
  if @requests.any(request => request.peer == peer) { @set_back(peer) }
  @keepers.retain((_, keeper) => keeper != peer)
  @end_all(peer)
}

pub fn Referee.unpaused(edit self, peer: Peer) {
  edit member = @members.get(peer) else return
  member.is_paused = false
  member.offers.add_all(member.refused)
  member.refused.clear()
}

pub fn Referee.left(edit self, peer: Peer) {
  @end_all(peer)
  @members.swap_remove(peer)
  @owed.retain(due => not (due is :cancel(other, _) and other == peer))
}

pub fn Referee.gave_up(edit self, peer: Peer, piece: Int) {
  if @holders.get(piece) == peer { @release(piece) }
}

pub fn Referee.checked(edit self, piece: Int, passed: Bool) {
  @release(piece)
  @owed.retain(due => due != :check(piece))
  deliveries = @stored_of(piece)
  if passed {
    @complete.add(piece)
    for earlier in copy @rejected {
      differs = deliveries.any(good => good.block == earlier.block and good.bytes != earlier.bytes)
      if differs and earlier.peer is some(peer) { @blame(peer) }
    }
  } else {
    @rejected.extend(deliveries)
    @stored.retain(one => one.block.piece != piece)
    if deliveries[0].peer is some(peer) and deliveries.all(one => one.peer == peer) { @blame(peer) }

    @failures.push(piece)
    if @failure_count(piece) == 1 and @options.has_clock { @choose_keeper(piece) }
    if @is_disputed(piece) and @last_asked.get(piece) is some(last) {
      if not @distrusted.has(last) { @hold(last, piece) }
    }
  }
}

fn Referee.choose_keeper(edit self, piece: Int) {
  able = @members.filter(
    (_, member) => member.offers.has(piece) and not member.is_paused and not member.is_overdue
  )

  highest = able.values().map(member => member.top_speed).max()
  @keepers.swap_remove(piece)
  if @line.first_where(peer => able.has(peer) and able[peer].top_speed == highest) is some(peer) {
    @keepers[piece] = peer
  }
}

fn Referee.hold(edit self, peer: Peer, piece: Int) {
  has_focus = @focuses.any(other => @holders[other] == peer)
  if @options.has_clock and @failure_count(piece) >= 3 and not has_focus { @focuses.add(piece) }
  @holders[piece] = peer
  @last_held_or_stored_at[piece] = @now
  @owed.push(:hold(peer, piece))
}

fn Referee.release(edit self, piece: Int) {
  holder = @holders.swap_remove(piece) else return
  @focuses.swap_remove(piece)
  @owed.retain(due => due != :hold(holder, piece))
}

// Returns the model of a download that was resumed from this one's record.
pub fn Referee.restarted(self) -> Referee {
  started = Set.of(@stored.map(one => one.block.piece)).difference(@complete)
  Referee {
    blocks: @blocks,
    options: @options,
    stored: @stored.map(one => Delivery { ..one, peer: none }),
    complete: @complete,
    started,
    owed: started.filter(piece => @is_full(piece)).map(piece => Action.check(piece)),
  }
}

fn Referee.blame(edit self, peer: Peer) {
  if not @distrusted.add(peer) { return }

  @owed.push(:distrust(peer))
  for piece in @holders.keys() { @gave_up(peer, piece) }
  for request in @requests {
    if request.peer == peer { @owed.push(:cancel(peer, request.block)) }
  }

  @end_all(peer)
  @members.swap_remove(peer)
  doubtful = @stored.filter(one => one.peer == peer and not @is_full(one.block.piece))
  @stored.retain(one => not doubtful.has(one))
  @discards.extend(Set.of(doubtful.map(one => one.block.piece)).keys())
  for one in doubtful { @forget_if_empty(one.block.piece) }
}

fn Referee.end(edit self, peer: Peer, block: Block) -> Bool {
  at = @requests.find(Request { peer, block }) else return false
  _ = @requests.remove(at)
  true
}

fn Referee.end_all(edit self, peer: Peer) {
  ended = @requests.filter(request => request.peer == peer)
  @requests.retain(request => request.peer != peer)
  for request in ended { @forget_if_empty(request.block.piece) }
}

fn Referee.forget_if_empty(edit self, piece: Int) {
  is_asked_for = @requests.any(request => request.block.piece == piece)
  if is_asked_for or @has_failed(piece) or @holders.has(piece) { return }
  if @stored_of(piece).is_empty() { @started.swap_remove(piece) }
}
