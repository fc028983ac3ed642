import ./helpers { actions, ann, asked_of, block, bob, cy, deliver, download_of }

test "only the final few requests are duplicated, and the loser is canceled" {
  var download = download_of(1, 3, queue_size: 3, endgame_blocks: 2)
  download.offered_all(ann)
  _ = actions(edit download)
  download.offered_all(bob)
  expect actions(edit download) == []

  deliver(edit download, ann, [block(0, 0)])
  expect actions(edit download) == [:request(bob, block(0, 1)), :request(bob, block(0, 2))]

  deliver(edit download, bob, [block(0, 2)])
  expect actions(edit download) == [:cancel(ann, block(0, 2))]
  expect not download.received(ann, block(0, 2))
}

test "a block is asked of at most two peers" {
  var download = download_of(1, 1, queue_size: 3, endgame_blocks: 9)
  for peer in [ann, bob, cy] { download.offered_all(peer) }
  expect actions(edit download).size == 2
}

test "a peer fetches what nobody is fetching before it duplicates" {
  var download = download_of(2, 1, queue_size: 2, endgame_blocks: 9)
  download.offered(ann, [0])
  _ = actions(edit download)
  download.offered_all(bob)
  expect asked_of(bob, actions(edit download)) == [block(1, 0), block(0, 0)]
}

test "a duplicate outlives the request that it copied" {
  var download = download_of(1, 1, queue_size: 1, endgame_blocks: 9)
  for peer in [ann, bob] { download.offered_all(peer) }
  _ = actions(edit download)
  download.left(ann)
  deliver(edit download, bob, [block(0, 0)])
  expect actions(edit download) == [:check(0)]
}
