// Fails if deciding gets slow when peers have runs of pieces of different lengths.

import swarm { Download, Peer }
import ./timed { expect_within, new_download, serve, time_of }

// One peer offers everything, and peer n of the others has a run that's n shares of the file long.
type Shape = everything | first | last

fn offers_of(shape: Shape, length: Int, pieces: Int) -> List<Int> {
  match shape {
    :everything => List.filled_by(pieces, at => at)
    :first => List.filled_by(length, at => at)
    :last => List.filled_by(length, at => pieces - length + at)
  }
}

fn after_offers(shape: Shape, pieces: Int, blocks_each: Int, peers: Int) -> Download {
  var download = new_download(pieces, blocks_each, has_clock: true)
  download.offered_all(Peer(0))
  for number in 1..=peers {
    download.offered(Peer(number), offers_of(shape, pieces * number / (peers + 1), pieces))
  }

  download
}

fn serve_copy(ready: Download) {
  var download = copy ready
  serve(edit download)
}

fn main() {
  full = after_offers(:everything, 1 << 18, 16, peers: 200)
  calm = time_of(() => serve_copy(full))
  for shape in [Shape.last, :first] {
    ready = after_offers(shape, 1 << 18, 16, peers: 200)
    expect_within(
      "262,144 pieces, of which peers have the {shape}",
      calm * 5,
      () => serve_copy(ready),
    )
  }
}
