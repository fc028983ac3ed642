import ./helpers { actions, ann, asked_of, block, bob, cy, deliver, download_of }

test "when a peer leaves, its blocks are kept and its requests go to others" {
  var download = download_of(1, 3, queue_size: 3)
  download.offered_all(ann)
  _ = actions(edit download)
  deliver(edit download, ann, [block(0, 1)])
  download.offered_all(bob)
  expect actions(edit download) == []

  download.left(ann)
  expect actions(edit download) == [:request(bob, block(0, 0)), :request(bob, block(0, 2))]
  expect not download.received(ann, block(0, 0))
}

test "a departure makes a peer's pieces rarer, and it has to offer them again" {
  var download = download_of(2, 1, queue_size: 1)
  for (peer, piece) in [(bob, 0), (bob, 1), (cy, 0)] { download.offered(peer, [piece]) }
  download.left(cy)
  download.offered(cy, [1])
  download.paused(bob)
  download.paused(cy)
  download.offered_all(ann)
  expect actions(edit download) == [:request(ann, block(0, 0))]

  download.left(ann)
  download.unpaused(cy)
  expect actions(edit download) == [:request(cy, block(1, 0))]
}

test "a refused piece isn't asked of that peer again until it's willing" {
  var download = download_of(1, 1, queue_size: 1)
  download.offered_all(ann)
  _ = actions(edit download)
  download.refused(ann, block(0, 0))
  expect actions(edit download) == []

  if each(true, false) { download.unpaused(ann) } else { download.offered(ann, [0]) }
  expect actions(edit download) == [:request(ann, block(0, 0))]
}

test "a piece that was refused outright doesn't come before a rarer one" {
  var download = download_of(2, 2, queue_size: 1)
  download.offered(ann, [0])
  _ = actions(edit download)
  download.refused(ann, block(0, 0))
  download.offered(cy, [0])
  download.paused(cy)
  download.offered_all(bob)
  expect actions(edit download) == [:request(bob, block(1, 0))]
}

test "a paused peer's requests go to others" {
  var download = download_of(1, 2, queue_size: 1)
  download.offered_all(ann)
  _ = actions(edit download)
  download.paused(ann)
  download.offered_all(bob)
  expect actions(edit download) == [:request(bob, block(0, 0))]

  download.refused(ann, block(0, 0))  // This is stale, since the pause ended that request.
  download.unpaused(ann)
  expect actions(edit download) == [:request(ann, block(0, 1))]
}

test "a request that times out waits for a better peer, even a busy one" {
  var download = download_of(2, 1, queue_size: 1)
  download.offered(ann, [0])
  download.offered(bob, [1])
  _ = actions(edit download)
  download.offered(bob, [0])
  download.timed_out(ann, block(0, 0))
  expect actions(edit download) == [:cancel(ann, block(0, 0))]

  deliver(edit download, bob, [block(1, 0)])
  expect actions(edit download) == [:check(1), :request(bob, block(0, 0))]
}

test "a peer that timed out gets one request at a time until it delivers" {
  var download = download_of(1, 6, queue_size: 3)
  download.offered_all(ann)
  for late in asked_of(ann, actions(edit download)) { download.timed_out(ann, late) }
  all = actions(edit download)
  expect all.size == 4 and all.last() == :request(ann, block(0, 0))

  deliver(edit download, ann, [block(0, 0)])
  expect asked_of(ann, actions(edit download)).size == 3
}

test "nothing is sent to a peer that has left" {
  var download = download_of(1, 1, queue_size: 1)
  download.offered_all(ann)
  _ = actions(edit download)
  download.timed_out(ann, block(0, 0))
  download.left(ann)
  expect actions(edit download) == []
}

test "peers that keep giving a block back don't keep it from the others" {
  var download = download_of(1, 1, queue_size: 1)
  peers = [ann, bob, cy]
  for peer in peers { download.offered_all(peer) }
  for round in 0..7 {
    peer = peers[round % 3]
    expect actions(edit download) == [:request(peer, block(0, 0))]
    download.left(peer)
    download.offered_all(peer)
  }
}

test "a peer that timed out is asked again once the better peer gives the request back" {
  var download = download_of(1, 2, queue_size: 1)
  download.offered_all(ann)
  deliver(edit download, ann, asked_of(ann, actions(edit download)))
  _ = actions(edit download)
  download.offered_all(bob)
  download.timed_out(ann, block(0, 1))
  expect actions(edit download) == [:cancel(ann, block(0, 1)), :request(bob, block(0, 1))]

  match each(0..3) {
    0 => download.paused(bob)
    1 => download.refused(bob, block(0, 1))
    else => download.left(bob)
  }

  download.unpaused(bob)
  download.offered_all(bob)
  expect actions(edit download) == [:request(ann, block(0, 1))]
}

test "a peer that timed out keeps its turn through a pause, unless that ends a request" {
  var download = download_of(1, 1, queue_size: 1)
  only = block(0, 0)
  for peer in [ann, bob] { download.offered_all(peer) }
  _ = actions(edit download)
  download.timed_out(ann, only)
  _ = actions(edit download)
  download.timed_out(bob, only)
  download.paused(ann)
  download.unpaused(ann)
  expect actions(edit download) == [:cancel(bob, only), :request(ann, only)]

  download.paused(ann)
  download.unpaused(ann)
  expect actions(edit download) == [:request(bob, only)]
}
