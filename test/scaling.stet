// Fails if a peer's habits, or the shape of the swarm or the file, make a download's decisions much
// slower than a calm download's.

import random
import swarm { Download, Peer }
import ./timed { expect_within, finish, leave_a_block, new_download, serve, time_of }
import ../tests/restart { restarted }

const piece_count = 8192
const blocks_each = 16

// This leaves room for a noisy machine. Work that grows with the file comes to hundreds of times.
const slowdown_limit = 30

// What the troublemaker does with each piece, before any other peer is of use.
type Habit =
  | refuses_after_one_block
  | leaves_after_one_block  // A new peer comes for each piece.
  | stays_silent            // A steadier peer has the whole file, but is busy.

// What the peers that finish the file have.
type Supply = everything | evens_then_odds | random_halves

data Scene {
  habit: Habit,
  supply: Supply,
  has_bystanders: Bool,  // They're paused, and only make some pieces rarer than others.
  restarts: Bool,
}

const troublemaker = Peer(0)
const busy = Peer(1)

fn pieces_where(is_wanted: fn(Int) -> Bool) -> List<Int> {
  List.filled_by(piece_count, piece => piece).filter(is_wanted)
}

fn make_trouble(edit download: Download, habit: Habit) {
  match habit {
    :refuses_after_one_block => {
      download.offered_all(troublemaker)
      while download.next_action() is some(:request(peer, block)) {
        if block.offset > 0 {
          download.refused(peer, block)
        } else {
          _ = download.received(peer, block)
        }
      }
    }
    :leaves_after_one_block => {
      for piece in 0..piece_count { leave_a_block(edit download, troublemaker, piece) }
    }
    :stays_silent => {
      download.set_queue_size(busy, 1)
      for peer in [busy, troublemaker] { download.offered_all(peer) }
      while download.next_action() is some(action) {
        if action is :request(peer, block) and peer != busy { download.timed_out(peer, block) }
      }

      for peer in [busy, troublemaker] { download.paused(peer) }
    }
  }
}

fn play(scene: Scene) {
  var rng = random.new(1), download = new_download(piece_count, blocks_each)
  if scene.has_bystanders {
    for number in 100..110 {
      download.paused(Peer(number))
      download.offered(Peer(number), pieces_where(_ => rng.chance(0.5)))
    }
  }

  make_trouble(edit download, scene.habit)
  if scene.restarts { download = restarted(download) }

  match scene.supply {
    :everything => {}
    :evens_then_odds => download.offered(Peer(2), pieces_where(piece => piece % 2 == 0))
    :random_halves => {
      for number in 2..6 {
        download.offered(Peer(number), pieces_where(_ => rng.chance(0.5)))
      }
    }
  }

  serve(edit download, is_prompt: true)
  finish_from_seed(edit download)
}

// Two liars share each even piece until it has failed twice, and then its holder leaves.
fn get_even_pieces_held(edit download: Download) -> List<(Peer, Int)> {
  bytes = List.filled(blocks_each, u8(0))
  var holds = List<(Peer, Int)>()
  for piece in 0..piece_count by 2 {
    for turn in 0..2 * blocks_each {
      leave_a_block(edit download, Peer(turn % 2), piece)
      if download.next_action() is some(:check(_)) { download.checked(piece, bytes, passed: false) }
    }

    some(:hold(holder, _)) = download.next_action() else panic("the piece has failed twice")
    holds.push((holder, piece))
  }

  holds
}

// A seed has to pass over the held pieces to fetch the others, and then the timers run out.
fn outlast_holds() {
  var download = new_download(piece_count, blocks_each)
  holds = get_even_pieces_held(edit download)
  download.offered_all(Peer(9))
  serve(edit download, is_prompt: true)
  if download.complete_count != piece_count - holds.size { panic("the wrong pieces were held") }

  for (holder, piece) in holds { download.gave_up(holder, piece) }
  finish_from_seed(edit download)
}

// 200 peers have 250 requests each. The time is reported at every millisecond, until all of them
// run out at once.
fn outlast_full_queues() {
  var download = new_download(piece_count, blocks_each, has_clock: true)
  for number in 100..300 {
    download.set_queue_size(Peer(number), 250)
    download.offered_all(Peer(number))
  }

  while download.next_action() is not none {}
  for now in 0..30_000 {
    download.set_time(now)
    if download.deadline() != 30_000 { panic("the deadline is wrong") }
  }

  download.set_time(30_000)
  if download.deadline() is not none { panic("a request has outlived its timeout") }
}

fn finish_from_seed(edit download: Download) {
  download.offered_all(Peer(9))
  finish(edit download, is_prompt: true)
}

// Returns the time allowed for as much work as this many calm downloads are. It times one afresh,
// since the machine's load changes.
fn limit_for(downloads: Int) -> Duration {
  calm = time_of(() => {
    var download = new_download(piece_count, blocks_each)
    finish_from_seed(edit download)
  })

  calm * downloads * slowdown_limit
}

fn main() {
  for habit in Habit.all {
    for supply in Supply.all {
      for (has_bystanders, restarts) in [(false, false), (true, false), (false, true)] {
        scene = Scene { habit, supply, has_bystanders, restarts }
        expect_within("{scene}", limit_for(downloads: 1), () => play(scene))
      }
    }
  }

  // The held half of the file is fetched three times.
  expect_within("many held pieces", limit_for(downloads: 2), () => outlast_holds())

  expect_within("full queues that time out", limit_for(downloads: 1), () => outlast_full_queues())

  // A file that has only one hash is one long piece.
  size = 32 * piece_count * blocks_each
  for pieces in [1, 8, 64] {
    expect_within("{pieces} long pieces", limit_for(downloads: 32), () => {
      var download = new_download(pieces, size / pieces)
      finish_from_seed(edit download)
    })
  }
}
