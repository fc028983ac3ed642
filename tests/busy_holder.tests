// A hold's timer only goes by its own piece. So it can run out on an honest holder that's being
// kept busy with another, and let a liar spoil the piece again.

import random
import swarm { Block, Download, Layout, Options, Peer }
import ./helpers { actions, asked_of, deliver }

const honest = Peer(0)

// Whenever it's asked, it sends one bad block and leaves. It's back after `absence` seconds.
data Liar { peer: Peer, offers: List<Int>, absence: Int, returns_at: Int = 0 }

// Two liars share each piece until it has failed twice, and leave for good.
fn spoil_twice(edit download: Download) {
  junk = List.filled(download.layout.piece_size, u8(1))
  for piece in 0..download.layout.piece_count() {
    for turn in 0..2 * junk.size {
      liar = Peer(100 + turn % 2)
      download.offered(liar, [piece])
      deliver(edit download, liar, asked_of(liar, actions(edit download)))
      download.left(liar)
      if actions(edit download) == [:check(piece)] { download.checked(piece, junk, passed: false) }
    }
  }
}

// The real file is all zeros. The honest peer has no setbacks, and sends a block every `pace`
// seconds. The timeouts are the usual ones.
fn expect_to_finish(pieces: Int, blocks_each: Int, pace: Int, take liars: List<Liar>) {
  layout = Layout.new(pieces * blocks_each, blocks_each, 1)
  var download = Download.new(layout, 0, Options { has_clock: true, endgame_blocks: 0 })
  var file = List.filled(pieces, List.filled(blocks_each, u8(9))), asked = Deque<Block>()
  spoil_twice(edit download)
  download.offered_all(honest)

  // The honest peer may send the file five times. Each liar may send it once, and a liar keeps a
  // hold by sending a block every two minutes.
  for second in 0..layout.block_count() * (5 * pace + 120 * liars.size) {
    if download.is_done() { return }
    download.set_time(second * 1000)
    if second % pace == 0 and asked.pop_front() is some(block) {
      expect download.received(honest, block)
      file[block.piece][block.offset] = 0
    }

    for liar in liars {
      if liar.returns_at == second { download.offered(liar.peer, liar.offers) }
    }

    while download.next_action() is some(action) {
      match action {
        :request(peer, block) if peer == honest => asked.push_back(block)
        :request(peer, block) => {
          expect download.received(peer, block)
          file[block.piece][block.offset] = 1
          download.left(peer)
          edit liar = liars.first_where(one => one.peer == peer) else panic("the rest are liars")
          liar.returns_at = second + liar.absence
        }
        :check(piece) => download.checked(piece, file[piece], file[piece].all(byte => byte == 0))
        :cancel(peer, _) | :distrust(peer) => expect peer != honest
        :hold(_, _) => {}
      }
    }
  }

  expect download.is_done()
}

// These are pieces of 1 MiB, at 4 KiB a second.
test "a slow peer finishes two pieces, though each has a liar that keeps dropping in" {
  absence = each(100, 250, 300, 380)
  liars = [0, 1].map(piece => Liar { peer: Peer(piece + 1), offers: [piece], absence })
  expect_to_finish(2, 64, pace: 4, liars)
}

test "a slow peer finishes, though liars keep dropping in and changing which piece is rarest" {
  var rng = random.new(each(0..200))
  pieces = List.filled_by(rng.between(2, 4), piece => piece)
  liars = List.filled_by(rng.between(1, 4), at => Liar {
    peer: Peer(at + 1),
    offers: rng.sample(pieces, rng.between(1, pieces.size)),
    absence: rng.between(1, 400),
  })

  expect_to_finish(pieces.size, rng.between(8, 40), pace: rng.between(4, 14), liars)
}
