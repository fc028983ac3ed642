// Fails if deciding gets slow when many pieces fail once.

import swarm { Download, Options, Peer }
import ./timed { expect_within, new_download, serve, time_of }

fn every_nth(step: Int, pieces: Int) -> Set<Int> {
  Set.of(List.filled_by(pieces.ceil_div(step), at => at * step))
}

fn leave_a_block(edit download: Download, liar: Peer, piece: Int) {
  download.offered(liar, [piece])
  some(:request(_, block)) = download.next_action() else panic("the piece is needed")
  _ = download.received(liar, block)
  download.left(liar)
}

// A liar has left a block in some pieces, and after a restart, honest peers have offered them all.
fn resumed_with(touched: Set<Int>, pieces: Int, peers: Int, has_clock: Bool) -> Download {
  var download = new_download(pieces, 16, has_clock)
  for piece in touched { leave_a_block(edit download, Peer(-1), piece) }
  saved = download.resume_record("id")
  download = Download.resume(download.layout, "id", saved, 0, Options { has_clock })
  for number in 0..peers { download.offered_all(Peer(number)) }
  download
}

fn main() {
  for has_clock in [false, true] {
    expect_within("all of 8,192 pieces fail, clock {has_clock}", 3s, () => {
      spoiled = every_nth(1, 8192)
      var download = resumed_with(spoiled, 8192, peers: 50, has_clock)
      serve(edit download, spoiled)
    })
  }

  touched = every_nth(100, 1 << 18)
  ready = resumed_with(touched, 1 << 18, peers: 200, has_clock: true)
  calm = time_of(() => {
    var download = copy ready
    serve(edit download)
  })

  expect_within("1% of 262,144 pieces fail", calm * 5, () => {
    var download = copy ready
    serve(edit download, touched)
  })
}
