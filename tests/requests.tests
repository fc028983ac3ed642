import swarm { Block, Download, Layout }
import ./helpers { actions, ann, asked_of, block, bob, cy, deliver, download_of, leave_blocks }

test "a piece is complete only once it has passed its check" {
  var download = download_of(1, 2, queue_size: 2)
  download.offered_all(ann)
  expect actions(edit download) == [:request(ann, block(0, 0)), :request(ann, block(0, 1))]
  deliver(edit download, ann, [block(0, 1)])
  expect download.checked(0, [7, 7], passed: true) fails :not_ready_to_check(0)

  deliver(edit download, ann, [block(0, 0)])
  expect actions(edit download) == [:check(0)]
  expect download.checked(0, [7], passed: true) fails :wrong_size(0)
  expect not download.is_complete(0) and not download.is_done()

  download.checked(0, [7, 7], passed: true)
  expect download.is_complete(0) and download.is_done() and download.complete_count == 1
  expect download.checked(0, [7, 7], passed: false) fails :not_ready_to_check(0)
  expect actions(edit download) == []
}

test "a piece that fails is fetched again" {
  var download = download_of(1, 2, queue_size: 1)
  download.offered_all(ann)
  download.offered_all(bob)
  first = actions(edit download)
  for peer in [ann, bob] { deliver(edit download, peer, asked_of(peer, first)) }

  download.checked(0, [7, 7], passed: false)
  expect not download.is_complete(0)
  expect download.next_action() is some(:request(_, Block { piece: 0, offset: 0, .. }))
}

test "a peer's requests are topped up to its queue's size" {
  var download = download_of(1, 9, queue_size: 2)
  download.offered_all(ann)
  expect actions(edit download).size == 2
  deliver(edit download, ann, [block(0, 0)])
  expect actions(edit download) == [:request(ann, block(0, 2))]

  download.set_queue_size(ann, 4)
  expect asked_of(ann, actions(edit download)) == [block(0, 3), block(0, 4)]

  download.set_queue_size(ann, 1)
  deliver(edit download, ann, [block(0, 1)])
  expect actions(edit download) == []
}

test "rare pieces come first" {
  var download = download_of(3, 1, queue_size: 3)
  download.offered(bob, [0, 2])
  download.offered(cy, [0])
  download.offered_all(ann)
  all = actions(edit download)
  expect asked_of(ann, all).first() == block(1, 0) and asked_of(bob, all).first() == block(2, 0)
}

test "a partial piece is finished before a rarer one is started" {
  var download = download_of(2, 3, queue_size: 1)
  download.offered(ann, [0])
  expect actions(edit download) == [:request(ann, block(0, 0))]
  download.offered(bob, [0, 1])
  expect actions(edit download) == [:request(bob, block(0, 1))]
}

test "the rarest partial piece comes first, and then the one with the fewest missing blocks" {
  var download = download_of(3, 4, queue_size: 16)
  for piece in 0..3 { leave_blocks(edit download, ann, piece, blocks: piece + 1) }
  download.paused(cy)
  download.offered(cy, [2])
  expect actions(edit download) == []

  download.offered_all(bob)
  expect asked_of(bob, actions(edit download))
    == [block(1, 2), block(1, 3), block(0, 1), block(0, 2), block(0, 3), block(2, 3)]
}

test "a peer is only asked for what it has offered" {
  var download = download_of(3, 1, queue_size: 9)
  download.offered(ann, [1, 1])
  expect actions(edit download) == [:request(ann, block(1, 0))]
  download.offered(ann, [2])
  expect actions(edit download) == [:request(ann, block(2, 0))]
}

test "an offer with a piece that doesn't exist is rejected whole" {
  var download = download_of(3, 1, queue_size: 9)
  bad = each(-1, 3, Int.max_value(), Int.min_value())
  expect download.offered(ann, [0, bad]) fails :no_such_piece(_)
  expect download.checked(bad, [7], passed: true) fails :no_such_piece(_)
  expect actions(edit download) == []
}

test "a block is only stored if it's missing, and that peer has offered it" (other: Block) {
  var download = download_of(1, 2, queue_size: 1)
  download.offered_all(ann)
  _ = actions(edit download)
  expect other == block(0, 0) or download.received(ann, other) == (other == block(0, 1))
  expect not download.received(bob, block(0, 0))
  expect not download.received(ann, Block { piece: 0, offset: 0, size: 2 })
  expect download.received(ann, block(0, 0))
  expect not download.received(ann, block(0, 0))
}

test "an empty file is done at once" {
  var download = Download.new(Layout.new(0, 10), 0)
  download.offered_all(ann)
  download.set_queue_size(ann, 1)
  expect download.is_done() and actions(edit download) == []
}

test "a peer that joins with nothing to offer has its place in line from then on" {
  var download = download_of(1, 1, queue_size: 1)
  download.offered(ann, [])
  download.offered(bob, [0])
  download.offered(ann, [0])
  expect actions(edit download) == [:request(ann, block(0, 0))]
}
