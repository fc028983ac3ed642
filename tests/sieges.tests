// Simulates a download from one honest peer, among troublemakers that never give up. Nothing here
// knows how peers or blocks are chosen.

import random
import swarm { Block, Count, Download, Layout, Options, Peer }

// What a troublemaker does with a request. Most make it willing again in the same batch of reports.
pub type Trick =
  | deliver
  | lie
  | lie_and_rest      // It then pauses for one round.
  | lie_and_retire    // It then pauses for good.
  | lie_to_get_ahead  // It only answers if the honest peer lacks the block, or is asked for it too.
  | refuse_and_offer
  | refuse_and_unpause
  | pause_and_unpause
  | leave_and_return
  | leave_and_send_a_friend  // A peer that has never been seen takes its place.
  | stay_silent
  | stay_silent_and_reconnect

// Which bad blocks a troublemaker sends in every round, without being asked.
type Push = nothing | first_of_each_piece | last_of_each_piece | everything | honest_requests

// What the honest peer does with its requests in one round.
pub type Manner = delivers | dawdles | times_out | pauses | refuses | leaves

// It plays its tricks in order, over and over. A friend takes its place if it's distrusted.
data Troublemaker {
  peer: Peer,
  tricks: List<Trick>,
  push: Push = :nothing,
  played: Size = 0,
  is_resting: Bool = false,
  reconnects_when_canceled: Bool = false,
}

pub const honest = Peer(0)

// How many milliseconds a round takes, for a download that has a clock.
pub const round_length = 1000

// What's settled before a siege begins.
pub data Plan {
  layout: Layout,
  seed: Int = 0,

  // A download with a clock is only told the time, and never of a timeout or giving up.
  options: Options,

  // The honest peer has these pieces, and the others offer them all.
  honest_pieces: List<Int>,

  // How many rounds the honest peer is unwilling for, after a setback.
  absence: Int = 0,

  // How many rounds a holder has for its next block, with no clock. The honest peer may need ten.
  patience: Int = 12,

  troublemaker_queue: Count? = none,  // If it's none, they get the usual queues.
}

// The real file is all zeros.
pub type Siege {
  plan: Plan,
  pub download: Download,
  file: List<u8>,
  round: Int = 0,
  requests: Set<(Peer, Block)> = Set(),
  timers: Map<Int, (Peer, Int)> = Map(),  // Each held piece's holder, and the round it has until.
  troublemakers: List<Troublemaker> = [],
  pub readonly last_peer: Int = 0,
  honest_returns_at: Int? = none,

  // Every so many rounds, these peers pause for a moment if they aren't being asked for anything.
  fidget_periods: Map<Peer, Int> = Map(),
}

// Draws the options, and how many of the first pieces the honest peer has. It may need three rounds
// for a block, and may let three in a row time out.
pub fn Plan.draw(edit rng: random.Rng, layout: Layout, has_clock: Bool) -> Plan {
  request_timeout = rng.between(3, 5) * round_length
  Plan {
    layout,
    seed: rng.below(1 << 32),
    options: Options {
      has_clock,
      queue_size: rng.between(1, 3),
      queue_limit: rng.between(1, 4),
      endgame_blocks: rng.between(0, 4),
      request_timeout,
      hold_timeout: 4 * request_timeout,
    },
    honest_pieces: List.filled_by(rng.between(1, layout.piece_count()), piece => piece),
  }
}

pub fn some_tricks(edit rng: random.Rng) -> List<Trick> {
  List.filled_by(rng.between(1, 3), _ => Trick.all[rng.below(Trick.all.size)])
}

pub fn some_manner(edit rng: random.Rng) -> Manner { Manner.all[rng.below(Manner.all.size)] }

pub fn Siege.new(plan: Plan) -> Siege {
  Siege {
    plan,
    download: Download.new(plan.layout, plan.seed, plan.options),
    file: List.filled(plan.layout.file_size, 9),
  }
}

fn Siege.has_clock(self) -> Bool { @plan.options.has_clock }

pub fn Siege.offer_honestly(edit self) { @download.offered(honest, @plan.honest_pieces) }

pub fn Siege.add_troublemaker(edit self, tricks: [Trick]) {
  peer = @new_peer()
  @troublemakers.push(Troublemaker { peer, tricks })
}

fn Siege.send_a_friend(edit self, at: Size) {
  @troublemakers[at].peer = @new_peer()
  @troublemakers[at].reconnects_when_canceled = false
}

fn Siege.new_peer(edit self) -> Peer {
  @last_peer += 1
  @download.offered_all(Peer(@last_peer))
  if @plan.troublemaker_queue is some(size) { @download.set_queue_size(Peer(@last_peer), size) }
  Peer(@last_peer)
}

fn Siege.place_of(self, peer: Peer) -> Size? { @troublemakers.find_where(one => one.peer == peer) }

// Has the honest peer and a few troublemakers join, in any order.
pub fn Siege.gather(edit self, edit rng: random.Rng) {
  count = rng.between(1, 4)
  honest_at = rng.between(0, count)
  for at in 0..=count {
    if at == honest_at { @offer_honestly() } else { @add_troublemaker(some_tricks(edit rng)) }
    if rng.chance(0.3) { @play_round(some_manner(edit rng)) }
  }
}

pub fn Siege.draw_pushes(edit self, edit rng: random.Rng) {
  for edit one in @troublemakers { one.push = Push.all[rng.below(Push.all.size)] }
}

pub fn Siege.draw_fidgets(edit self, edit rng: random.Rng) {
  @fidget_periods[honest] = rng.between(1, 10)
  for one in @troublemakers {
    if rng.chance(0.3) { @fidget_periods[one.peer] = rng.between(1, 10) }
  }
}

fn Siege.bytes_of(self, piece: Int) -> [u8] {
  @file[@download.layout.start_of(piece)..][..@download.layout.size_of(piece)]
}

fn Siege.act(edit self) {
  while @download.next_action() is some(action) {
    match action {
      :request(peer, block) => {
        expect @requests.add((peer, block))
        if @timers.get(block.piece) is some((holder, _)) { expect peer == holder }
      }
      :hold(peer, piece) => if not @has_clock() { @timers[piece] = (peer, @round + @plan.patience) }
      :cancel(peer, block) => {
        @requests.swap_remove((peer, block))
        at = @place_of(peer) else continue
        if replace(edit @troublemakers[at].reconnects_when_canceled, false) { @reconnect(peer) }
      }
      :check(piece) => {
        @timers.swap_remove(piece)
        bytes = copy @bytes_of(piece)
        @download.checked(piece, bytes, passed: bytes.all(byte => byte == 0))
      }
      :distrust(peer) => {
        expect peer != honest
        @timers.retain((_, (holder, _)) => holder != peer)
        if @place_of(peer) is some(at) { @send_a_friend(at) }
      }
    }
  }
}

fn Siege.send(edit self, peer: Peer, block: Block, byte: u8) {
  if @download.received(peer, block) {
    @file[@download.layout.start_of(block.piece) + block.offset] = byte
    if edit @timers.get(block.piece) is some(timer) { timer.1 = @round + @plan.patience }
  }
}

fn Siege.give_up_on_late_holders(edit self) {
  for piece, (holder, deadline) in copy @timers {
    if @round >= deadline {
      @timers.swap_remove(piece)
      @download.gave_up(holder, piece)
    }
  }
}

fn Siege.pause(edit self, peer: Peer) {
  @download.paused(peer)
  @requests.retain(((other, _)) => other != peer)
}

fn Siege.leave(edit self, peer: Peer) {
  @download.left(peer)
  @requests.retain(((other, _)) => other != peer)
}

fn Siege.reconnect(edit self, peer: Peer) {
  @leave(peer)
  @download.offered_all(peer)
}

fn Siege.never_answer(edit self, peer: Peer, block: Block) {
  if not @has_clock() { @download.timed_out(peer, block) }
}

fn Siege.play_trick(edit self, at: Size, block: Block) {
  Troublemaker { peer, tricks, played, .. } = copy @troublemakers[at]
  @troublemakers[at].played += 1
  junk = u8(1 + played % 255)
  match tricks[played % tricks.size] {
    :deliver => @send(peer, block, 0)
    :lie => @send(peer, block, junk)
    :lie_and_rest => {
      @send(peer, block, junk)
      @pause(peer)
      @troublemakers[at].is_resting = true
    }
    :lie_and_retire => {
      @send(peer, block, junk)
      @pause(peer)
    }
    :lie_to_get_ahead => {
      if @requests.has((honest, block)) or not @plan.honest_pieces.has(block.piece) {
        @send(peer, block, junk)
      } else {
        @never_answer(peer, block)
      }
    }
    :refuse_and_offer => {
      @download.refused(peer, block)
      @download.offered(peer, [block.piece])
    }
    :refuse_and_unpause => {
      @download.refused(peer, block)
      @download.unpaused(peer)
    }
    :pause_and_unpause => {
      @pause(peer)
      @download.unpaused(peer)
    }
    :leave_and_return => @reconnect(peer)
    :leave_and_send_a_friend => {
      @leave(peer)
      @send_a_friend(at)
    }
    :stay_silent => @never_answer(peer, block)
    :stay_silent_and_reconnect => {
      @never_answer(peer, block)
      if @has_clock() {
        @troublemakers[at].reconnects_when_canceled = true
      } else {
        @reconnect(peer)
      }
    }
  }
}

fn Siege.is_pushed(self, block: Block, push: Push) -> Bool {
  match push {
    :nothing => false
    :first_of_each_piece => block.offset == 0
    :last_of_each_piece => block.offset == @download.layout.size_of(block.piece) - 1
    :everything => true
    :honest_requests => @requests.has((honest, block))
  }
}

fn Siege.push_blocks(edit self) {
  layout = @download.layout
  for one in @troublemakers.filter(one => one.push is not :nothing) {
    for piece in 0..layout.piece_count() {
      for index in 0..layout.blocks_in(piece) {
        block = layout.block(piece, index)
        if @is_pushed(block, one.push) { @send(one.peer, block, 1) }
      }
    }
  }
}

fn Siege.answer_honestly(edit self, block: Block, manner: Manner) {
  match manner {
    :delivers => @send(honest, block, 0)
    :dawdles => @requests.add((honest, block))
    :times_out => @never_answer(honest, block)
    :pauses => @pause(honest)
    :refuses => @download.refused(honest, block)
    :leaves => @leave(honest)
  }

  if manner is :pauses | :refuses | :leaves { @honest_returns_at = @round + @plan.absence }
}

fn Siege.fidget(edit self) {
  for peer, period in copy @fidget_periods {
    if @round % period == 0 and not @is_asked(peer) {
      @download.paused(peer)
      @download.unpaused(peer)
    }
  }
}

// Takes every action, and then reports on the requests and the time in one batch.
fn Siege.play_round(edit self, manner: Manner) {
  @round += 1
  @act()
  @give_up_on_late_holders()
  @fidget()
  for edit one in @troublemakers {
    if replace(edit one.is_resting, false) { @download.unpaused(one.peer) }
  }

  @push_blocks()
  for (peer, block) in @requests.keys() {
    if not @requests.swap_remove((peer, block)) { continue }
    if @place_of(peer) is some(at) {
      @play_trick(at, block)
    } else {
      @answer_honestly(block, manner)
    }
  }

  if @honest_returns_at == @round {
    @download.unpaused(honest)
    @offer_honestly()
  }

  @download.set_time(@round * round_length)
  @push_blocks()
}

pub fn Siege.play(edit self, rounds: Int, manner: Manner) {
  for _ in 0..rounds { @play_round(manner) }
}

// In the rounds that it's asked in, the honest peer takes these manners in order and then delivers,
// over and over.
pub fn Siege.expect_to_finish(edit self, despite: [Manner], rounds: Int) {
  manners = despite + [Manner.delivers]
  var played = 0
  for _ in 0..rounds {
    @act()
    if @is_finished() { break }
    is_asked = @is_asked(honest)
    @play_round(manners[played % manners.size])
    played += Int(is_asked)
  }

  expect @is_finished()
  for piece in @plan.honest_pieces { expect @bytes_of(piece).all(byte => byte == 0) }
}

fn Siege.is_asked(self, peer: Peer) -> Bool { @requests.any(((other, _)) => other == peer) }

fn Siege.is_finished(self) -> Bool {
  @plan.honest_pieces.all(piece => @download.is_complete(piece))
}
