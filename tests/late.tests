// Blocks whose senders have no open request for them.

import swarm { Block, Download, Layout, Options, Peer }
import ./helpers {
  actions, actions_at, ann, asked_of, block, bob, clocked, cy, deliver, offer, one_piece, requests,
  supply, unclocked,
}
import ./restart { restarted }

test "a block that comes after its timeout is stored, and the new request for it is canceled" {
  var download = one_piece(2)
  expect offer(edit download, ann) == requests(ann, [0])
  download.set_time(10_000)
  expect offer(edit download, bob) == requests(bob, [1])
  expect supply(edit download, bob, [1]) == []
  expect actions_at(edit download, 30_000)
    == [:cancel(ann, block(0, 0)), :request(bob, block(0, 0))]

  download.set_time(31_000)
  expect supply(edit download, ann, [0]) == [:cancel(bob, block(0, 0)), :check(0)]
  expect download.deadline() is none
  expect not download.received(bob, block(0, 0))
}

test "a late block adds to its sender's speed once, and is a delivery after a timeout" {
  var download = one_piece(100)
  expect offer(edit download, ann) == requests(ann, [0])
  download.set_time(100)
  expect supply(edit download, ann, [0]) == requests(ann, [1, 2])
  expect actions_at(edit download, 30_100)
    == [:cancel(ann, block(0, 1)), :cancel(ann, block(0, 2)), :request(ann, block(0, 1))]

  expect supply(edit download, ann, [2]) == requests(ann, [3]) and download.speed_of(ann) == 1
  expect not download.received(ann, block(0, 2)) and download.speed_of(ann) == 1
}

test "a late block doesn't undo a pause" {
  var download = one_piece(100)
  expect offer(edit download, ann) == requests(ann, [0])
  expect offer(edit download, bob) == requests(bob, [1])
  download.paused(ann)
  expect actions(edit download) == []
  expect supply(edit download, ann, [0]) == []

  download.unpaused(ann)
  expect actions(edit download) == requests(ann, [2, 3])
}

test "a late block doesn't undo a refusal" {
  var download = one_piece(100)
  expect offer(edit download, ann) == requests(ann, [0])
  expect offer(edit download, bob) == requests(bob, [1])
  download.refused(ann, block(0, 0))
  expect supply(edit download, ann, [0]) == []
  expect offer(edit download, ann) == requests(ann, [2, 3])
}

test "a late block is ignored if its piece is no longer partial" {
  var download = one_piece(2)
  expect offer(edit download, ann) == requests(ann, [0])
  download.paused(ann)
  expect not download.received(ann, block(0, 0)) and actions(edit download) == []

  download.unpaused(ann)
  expect actions(edit download) == requests(ann, [0])
}

test "a late block is ignored if it wasn't offered, its sender has left, or it's misshapen" {
  var download = one_piece(4)
  expect offer(edit download, ann) == requests(ann, [0])
  expect not download.received(bob, block(0, 1))
  expect offer(edit download, bob) == requests(bob, [1])
  download.left(bob)
  expect not download.received(bob, block(0, 1))

  expect not download.received(ann, Block { piece: 0, offset: 1, size: 2 })
  expect not download.received(ann, block(0, 4))
  expect actions(edit download) == []
}

test "a late block has to have exactly a block's offset and size, even a short last one's" {
  var download = Download.new(Layout.new(10, 10, 4), 0, clocked)
  _ = offer(edit download, ann)
  offset = each(Int.min_value(), -4, -1, 0, 1, 4, 5, 8, 9, 10, 12, Int.max_value())
  size = each(-4, 0, 1, 2, 3, 4, 8, Int.max_value())
  piece = each(Int.min_value(), -1, 0, 1, Int.max_value())
  expect download.received(ann, Block { piece, offset, size })
    == (piece == 0 and [(0, 4), (4, 4), (8, 2)].has((offset, size)))
}

test "a peer answers for a block that it was never asked for" {
  var download = one_piece(2, unclocked)
  for peer in [ann, bob] { download.set_queue_size(peer, 1) }
  expect offer(edit download, ann) == requests(ann, [0])
  expect offer(edit download, bob) == requests(bob, [1])
  expect supply(edit download, bob, [0]) == [:cancel(ann, block(0, 0))]
  expect supply(edit download, bob, [1]) == [:check(0)]

  download.checked(0, "XX", passed: false)
  expect actions(edit download) == [:distrust(bob), :request(ann, block(0, 0))]
}

test "a resumed piece takes a late block, which is in the next record" {
  var download = one_piece(3, unclocked)
  expect offer(edit download, ann) == requests(ann, [0, 1, 2])
  expect supply(edit download, ann, [0]) == []
  download = restarted(download, unclocked)
  download.paused(bob)
  expect offer(edit download, bob) == []
  expect supply(edit download, bob, [2]) == []

  download = restarted(download, unclocked)
  expect offer(edit download, ann) == requests(ann, [1])
}

test "if a piece fails twice with nobody asked for it, the next peer to be asked holds it" {
  var download = one_piece(2, unclocked)
  _ = offer(edit download, ann) + supply(edit download, ann, [0])
  download = restarted(download, unclocked)
  for peer in [bob, cy] {
    download.paused(peer)
    download.offered(peer, [0])
  }

  expect supply(edit download, bob, [1]) == [:check(0)]
  download.checked(0, "oX", passed: false)
  expect supply(edit download, bob, [0]) + supply(edit download, cy, [1]) == [:check(0)]
  download.checked(0, "XX", passed: false)
  expect actions(edit download) == []
  expect offer(edit download, ann)
    == [:request(ann, block(0, 0)), :hold(ann, 0), :request(ann, block(0, 1))]
}

test "a liar can't spoil a piece forever by sending one block of it unasked" {
  var download = one_piece(4, each(clocked, unclocked))
  var file = List.filled(4, u8(9)), failures = 0
  liar = Peer(9)
  download.paused(liar)
  for peer in [liar, ann] { download.offered(peer, [0]) }

  for _ in 0..100 {
    match download.next_action() else break {
      :request(peer, wanted) => {
        if download.received(liar, block(0, 3)) { file[3] = 1 }
        if download.received(peer, wanted) { file[wanted.offset] = 0 }
      }
      :check(piece) => {
        passed = file.all(byte => byte == 0)
        failures += Int(not passed)
        download.checked(piece, file, passed)
      }
      :cancel(_, _) | :distrust(_) | :hold(_, _) => {}
    }
  }

  expect failures == 2 and download.is_done()
  expect download.is_distrusted(liar) and not download.is_distrusted(ann)
}

// A new liar sends a block of piece 0 unasked, and is then exposed over piece 1, which has one
// block. Returns whether the first block was stored.
fn cut_in(edit download: Download, liar: Peer, wanted: Block) -> Bool {
  download.offered(liar, [1])
  deliver(edit download, liar, asked_of(liar, actions(edit download)))
  download.paused(liar)
  download.offered(liar, [0])
  was_stored = download.received(liar, wanted)
  download.checked(1, "X", passed: false)
  expect actions(edit download).has(:distrust(liar))
  was_stored
}

test "one liar after another can't keep getting in ahead of an honest peer" {
  var download = Download.new(Layout.new(5, 4, 1), 0, each(clocked, unclocked))
  download.set_queue_size(ann, 1)
  expect offer(edit download, ann) == requests(ann, [0])

  // Each time, the block is discarded and Ann is asked for it again. Then she holds the piece.
  for number in 10..12 { expect cut_in(edit download, Peer(number), block(0, 0)) }
  expect not cut_in(edit download, Peer(12), block(0, 0))
  expect supply(edit download, ann, [0]) == requests(ann, [1])

  // Her own late blocks are still stored.
  expect supply(edit download, ann, [3]) == []
}
