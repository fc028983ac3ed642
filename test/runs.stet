// Fails if deciding gets slow when peers have runs of pieces of different lengths.

import swarm { Download, Peer }
import ./timed { expect_in_step, expect_within, finish, new_download, time_of }

// One peer offers everything, and peer n of the others has a run that's n shares of the file long.
type Shape =
  | everything
  | first
  | last
  | middle
  | anywhere   // Each run begins at a different place, and may go around the end.
  | scattered  // It's a run in an order that all the peers share, and that jumps about the file.

// The number of pieces is a power of two, so any odd stride visits each of them once.
fn offers_of(shape: Shape, length: Int, pieces: Int) -> List<Int> {
  List.filled_by(if shape is :everything { pieces } else { length }, at => match shape {
    :everything | :first => at
    :last => pieces - length + at
    :middle => (pieces - length) / 2 + at
    :anywhere => (length * 7 + at) % pieces
    :scattered => at * 40_503 % pieces
  })
}

fn after_offers(shape: Shape, pieces: Int, blocks_each: Int, peers: Int) -> Download {
  var download = new_download(pieces, blocks_each, has_clock: true)
  download.offered_all(Peer(0))
  for number in 1..=peers {
    download.offered(Peer(number), offers_of(shape, pieces * number / (peers + 1), pieces))
  }

  download
}

fn finish_copy(ready: Download) {
  var download = copy ready
  finish(edit download)
}

fn main() {
  for shape in Shape.all {
    for has_setbacks in [false, true] {
      expect_in_step("{shape}, setbacks {has_setbacks}", 1 << 18, pieces => {
        var download = after_offers(shape, pieces, 1, peers: 50)
        finish(edit download, has_setbacks: has_setbacks)
      })
    }
  }

  full = after_offers(:everything, 1 << 18, 16, peers: 200)
  calm = time_of(() => finish_copy(full))
  for shape in [Shape.last, :first] {
    ready = after_offers(shape, 1 << 18, 16, peers: 200)
    expect_within(
      "262,144 pieces, of which peers have the {shape}",
      calm * 5,
      () => finish_copy(ready),
    )
  }
}
