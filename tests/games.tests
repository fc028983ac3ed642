// Plays random downloads in front of the referee.

import random
import swarm { Block, Download, Layout, Options, Peer }
import ./referee { Referee, Request }
import ./restart { restarted }

// Peers 0 and 1 are honest, and the others sometimes lie.
const peer_count = 5

fn is_honest(peer: Peer) -> Bool { peer < 2 }

// The real file is all zeros. Reports are only made about `pieces`.
type Game { download: Download, referee: Referee, pieces: List<Int>, rng: random.Rng }

// The pieces that are played for are `spacing` apart.
fn Game.new(seed: Int, spacing: Int = 1) -> Game {
  var rng = random.new(seed)
  file_size = rng.between(1, 30) * spacing
  piece_size = rng.between(1, 8)
  block_size = rng.between(1, 3)
  options = Options {
    queue_size: rng.between(1, 4),
    endgame_blocks: rng.between(0, 6),
    endgame_copies: rng.between(1, 3),
  }

  var blocks = List<Block>()
  for at in 0..file_size {
    offset = at % piece_size
    if offset % block_size == 0 {
      blocks.push(Block { piece: at / piece_size, offset, size: 0 })
    }

    blocks[blocks.size - 1].size += 1
  }

  download = Download.new(Layout.new(file_size, piece_size, block_size), seed, options)
  pieces = List.filled_by(download.layout.piece_count().ceil_div(spacing), at => at * spacing)
  Game { download, referee: Referee { blocks, options }, pieces, rng }
}

// This is only for a game that hasn't begun.
fn Game.draw_clock(edit self, has_clock: Bool) {
  edit options = @referee.options
  options.has_clock = has_clock
  options.queue_limit = @rng.between(1, 5)
  options.request_timeout = some_timeout(edit @rng)
  options.hold_timeout = some_timeout(edit @rng)

  @download = Download.new(@download.layout, @rng.below(1000), options)
}

fn some_timeout(edit rng: random.Rng) -> Int { max(1, 500 * rng.between(0, 16)) }

fn Game.act(edit self) -> Bool {
  action = @download.next_action()
  @referee.judge(action)
  action is not none
}

fn Game.act_on_all(edit self) {
  while @act() {}
}

fn Game.offer(edit self, peer: Peer, pieces: [Int]) {
  @download.offered(peer, pieces)
  @referee.offered(peer, pieces)
}

fn Game.give_up(edit self, peer: Peer, piece: Int) {
  @download.gave_up(peer, piece)
  @referee.gave_up(peer, piece)
}

fn Game.deliver(edit self, request: Request, lie_chance: F64 = 0.4) {
  Request { peer, block } = request
  var bytes = List.filled(block.size, u8(0))
  if not is_honest(peer) and @rng.chance(lie_chance) {
    bytes[@rng.below(block.size)] = u8(@rng.between(1, 2))
  }

  expect @download.received(peer, block) == @referee.received(peer, block, bytes)
}

fn Game.check(edit self, piece: Int) {
  bytes = @referee.stored_of(piece).flat_map(delivery => delivery.bytes)
  passed = bytes.all(byte => byte == 0)
  if @referee.complete.has(piece) or not @referee.is_full(piece) {
    expect @download.checked(piece, bytes, passed) fails :not_ready_to_check(_)
    return
  }

  @download.checked(piece, bytes, passed)
  @referee.checked(piece, passed)
}

// Most reports are about a real request, and the rest are stale or made up.
fn Game.some_request(edit self) -> Request {
  if @rng.chance(0.9) and @rng.choice(@referee.requests) is some(request) { return request }
  block = @referee.blocks[@rng.below(@referee.blocks.size)]
  Request { peer: Peer(@rng.below(peer_count)), block }
}

fn Game.report_something(edit self) {
  request = @some_request()
  peer = Peer(@rng.below(peer_count))
  match @rng.below(100) {
    0..=39 => @deliver(request)
    40..=54 => @check(@pieces[@rng.below(@pieces.size)])
    55..=69 => @offer(peer, @rng.sample(@pieces, @rng.between(0, @pieces.size)))
    70..=74 => {
      @download.refused(request.peer, request.block)
      @referee.refused(request.peer, request.block)
    }
    75..=82 => {
      @download.timed_out(request.peer, request.block)
      @referee.timed_out(request.peer, request.block)
    }
    83..=86 => {
      @download.paused(peer)
      @referee.paused(peer)
    }
    87..=93 => {
      @download.unpaused(peer)
      @referee.unpaused(peer)
    }
    94..=96 => {
      @download.left(peer)
      @referee.left(peer)
    }
    97..=98 => {
      size = @rng.between(1, 5)
      @download.set_queue_size(peer, size)
      @referee.set_queue_size(peer, size)
    }
    else => {
      @download = restarted(@download, @referee.options)
      @referee = @referee.restarted()
    }
  }
}

// Makes the reports that lead to holds, try them and end them.
fn Game.stir_up_holds(edit self) {
  request = @some_request()
  piece = @pieces[@rng.below(@pieces.size)]
  peer = Peer(@rng.below(peer_count))
  match @rng.below(12) {
    0..=5 => {
      @deliver(request, lie_chance: 1.0)
      if @rng.chance(0.7) { @check(request.block.piece) }
      @download.paused(request.peer)
      @referee.paused(request.peer)
      @download.unpaused(request.peer)
      @referee.unpaused(request.peer)
    }
    6..=7 => @offer(peer, @pieces)
    8 => @give_up(@referee.holders.get(piece) else peer, piece)
    9 => @give_up(peer, piece)
    else => {
      @download.timed_out(request.peer, request.block)
      @referee.timed_out(request.peer, request.block)
    }
  }
}

// Has any peer send a block of a started piece, which is often one that another is being asked for.
fn Game.send_late(edit self) {
  blocks = @referee.blocks.filter(block => @referee.started.has(block.piece))
  block = if @rng.chance(0.5) { @some_request().block } else { @rng.choice(blocks) else return }
  @deliver(Request { peer: Peer(@rng.below(peer_count)), block }, lie_chance: 1.0)
}

// Times are round numbers or just short of them, so that they often fall on an edge.
fn Game.report_time(edit self) {
  now = @referee.now.round_up(500) + 500 * @rng.between(-1, 3) - @rng.below(2)
  @download.set_time(now)
  @referee.set_time(now)
}

fn Game.play(edit self, reports: Int, stir_chance: F64 = 0.0, time_chance: F64 = 0.0) {
  for _ in 0..reports {
    if time_chance > 0.0 and @rng.chance(time_chance) {
      @report_time()
    } else if @rng.chance(stir_chance) {
      @stir_up_holds()
    } else {
      @report_something()
    }

    // A caller may make several reports before it has taken every action.
    if @rng.chance(0.6) { @act_on_all() } else if @rng.chance(0.5) { _ = @act() }

    expect @download.deadline() == @referee.deadline()
    expect @download.complete_count == @referee.complete.size
    for piece in @pieces {
      expect @download.is_complete(piece) == @referee.complete.has(piece)
    }

    for number in 0..peer_count {
      peer = Peer(number)
      expect @download.is_distrusted(peer) == @referee.distrusted.has(peer)
      expect @download.speed_of(peer) == @referee.speed_of(peer)
      expect not (is_honest(peer) and @download.is_distrusted(peer))
    }
  }
}

test "every action is right, and none is left out" {
  var game = Game.new(each(0..1000))
  game.play(150)
}

test "every action is right when the pieces are in different words of a bit set" {
  var game = Game.new(each(0..100), spacing: 21)
  game.play(150)
}

test "every action is right when pieces keep failing" {
  var game = Game.new(each(0..500))
  game.play(300, stir_chance: 0.6)
}

test "every action is right when pieces in different words of a bit set keep failing" {
  var game = Game.new(each(0..100), spacing: 21)
  game.play(300, stir_chance: 0.6)
}

test "every action and reading is right with the clock on" {
  var game = Game.new(each(0..500))
  game.draw_clock(has_clock: true)
  game.play(300, stir_chance: each(0.0, 0.6), time_chance: 0.2)
}

test "the time and the clock's options change nothing with the clock off" {
  var game = Game.new(each(0..100))
  game.draw_clock(has_clock: false)
  game.play(300, stir_chance: 0.6, time_chance: 0.2)
}

test "every action and reading is right when many blocks are late" {
  var game = Game.new(each(0..300))
  game.draw_clock(has_clock: each(true, false))
  stir_chance = each(0.0, 0.6)
  for _ in 0..300 {
    game.send_late()
    game.play(1, stir_chance, time_chance: 0.1)
  }
}

test "whatever has happened, one honest peer can finish the file" {
  var game = Game.new(each(0..1000))
  game.play(game.rng.below(80), stir_chance: each(0.0, 0.6))

  steady = Peer(0)
  game.offer(steady, game.pieces)
  game.download.unpaused(steady)
  game.referee.unpaused(steady)

  // The others carry on, and lie or go silent as they please.
  for round in 1..=200 {
    game.act_on_all()
    for request in copy game.referee.requests {
      if request.peer == steady or game.rng.chance(0.6) {
        game.deliver(request)
      } else {
        game.download.timed_out(request.peer, request.block)
        game.referee.timed_out(request.peer, request.block)
      }
    }

    for piece in copy game.pieces { game.check(piece) }
    if game.download.is_done() { break }
    for piece, holder in copy game.referee.holders {
      if holder != steady and round % 5 == 0 { game.give_up(holder, piece) }
    }
  }

  expect game.download.is_done()
  expect game.referee.stored.all(delivery => delivery.bytes.all(byte => byte == 0))
}
