// Fails if deciding gets slow when many pieces fail once.

import random
import swarm { Download, Options, Peer }
import ./timed { expect_in_step, expect_within, finish, leave_a_block, new_download, time_of }
import ../tests/restart { restarted }

fn every_nth(step: Int, pieces: Int) -> Set<Int> {
  Set.of(List.filled_by(pieces.ceil_div(step), at => at * step))
}

// A liar has left a block in some pieces, and after a restart, honest peers have offered them all.
fn resumed_with(touched: Set<Int>, pieces: Int, peers: Int, has_clock: Bool) -> Download {
  var download = new_download(pieces, 16, has_clock)
  for piece in touched { leave_a_block(edit download, Peer(-1), piece) }
  download = restarted(download, Options { has_clock })
  for number in 0..peers { download.offered_all(Peer(number)) }
  download
}

// Who has left a bad block in every piece.
type Liars =
  | forgotten           // There has been a restart since.
  | one_for_each_piece  // Each is distrusted when its piece passes.
  | one_for_two_pieces  // Each still has a block in a second piece when it's distrusted.

data Scene { liars: Liars, has_clock: Bool, has_halves: Bool, has_setbacks: Bool }

fn play(scene: Scene, pieces: Int) {
  var download = new_download(pieces, 4, scene.has_clock), rng = random.new(1)
  spoiled = every_nth(1, pieces)
  liar_count = if scene.liars is :one_for_two_pieces { pieces / 2 } else { pieces }
  for piece in spoiled {
    leave_a_block(edit download, Peer(-1 - piece % liar_count), piece)
  }

  if scene.liars is :forgotten {
    download = restarted(download, Options { has_clock: scene.has_clock })
  }

  download.offered_all(Peer(0))
  for number in 1..20 {
    download.offered(
      Peer(number),
      spoiled.keys().filter(_ => not scene.has_halves or rng.chance(0.5)),
    )
  }

  finish(edit download, spoiled, scene.has_setbacks)
}

fn main() {
  for liars in Liars.all {
    for has_clock in [false, true] {
      for (has_halves, has_setbacks) in [(false, false), (true, false), (false, true)] {
        scene = Scene { liars, has_clock, has_halves, has_setbacks }
        expect_in_step("{scene}", 1 << 15, pieces => play(scene, pieces))
      }
    }
  }

  for has_clock in [false, true] {
    expect_within("all of 8,192 pieces fail, clock {has_clock}", 3s, () => {
      spoiled = every_nth(1, 8192)
      var download = resumed_with(spoiled, 8192, peers: 50, has_clock)
      finish(edit download, spoiled)
    })
  }

  touched = every_nth(100, 1 << 18)
  ready = resumed_with(touched, 1 << 18, peers: 200, has_clock: true)
  calm = time_of(() => {
    var download = copy ready
    finish(edit download)
  })

  expect_within("1% of 262,144 pieces fail", calm * 5, () => {
    var download = copy ready
    finish(edit download, touched)
  })
}
