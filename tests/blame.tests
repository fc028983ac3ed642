import swarm { Download }
import ./helpers { actions, ann, asked_of, block, bob, cy, deliver, download_of }

// Ann supplies block 0 of a piece and Bob supplies block 1, and then it fails.
fn after_shared_failure(bytes: [u8]) -> Download {
  var download = download_of(1, 2, queue_size: 1, endgame_blocks: 1)
  for peer in [ann, bob] {
    download.offered_all(peer)
    _ = actions(edit download)
  }

  deliver(edit download, ann, [block(0, 0)])
  deliver(edit download, bob, [block(0, 1)])
  download.checked(0, bytes, passed: false)
  download
}

test "a peer that supplied a whole bad piece is distrusted for good" {
  var download = download_of(2, 1, queue_size: 2)
  download.offered(ann, [0])
  _ = actions(edit download)
  download.offered(ann, [1])
  _ = actions(edit download)
  deliver(edit download, ann, [block(0, 0)])
  download.checked(0, "x", passed: false)
  expect actions(edit download) == [:cancel(ann, block(1, 0)), :distrust(ann)]
  expect not download.received(ann, block(1, 0))

  download.left(ann)
  download.offered_all(ann)
  download.unpaused(ann)
  expect actions(edit download) == [] and download.is_distrusted(ann)
}

test "nobody is blamed for a shared piece until it passes, and then only for a different block" {
  (sent, guilty) =
    each(("Xk", [true, false]), ("oX", [false, true]), ("XX", [true, true]), ("ok", [false, false]))
  var download = after_shared_failure(sent)
  expect not download.is_distrusted(ann) and not download.is_distrusted(bob)

  // A peer is blamed even if it has left.
  for peer in [ann, bob] { download.left(peer) }
  download.offered_all(cy)
  download.set_queue_size(cy, 2)
  deliver(edit download, cy, asked_of(cy, actions(edit download)))
  download.checked(0, "ok", passed: true)

  all = actions(edit download)
  expect [all.has(:distrust(ann)), all.has(:distrust(bob))] == guilty
  expect not download.is_distrusted(cy)
}

test "a failed piece is fetched from one peer, with no duplicates" {
  var download = after_shared_failure("oX")
  for index in 0..2 {
    expect actions(edit download) == [:request(bob, block(0, index))]
    deliver(edit download, bob, [block(0, index)])
  }

  download.checked(0, "oX", passed: false)
  expect actions(edit download) == [:distrust(bob), :request(ann, block(0, 0)), :hold(ann, 0)]
}

test "a liar can't spoil a piece forever by sending one block and stepping aside" {
  var download = after_shared_failure("oX")
  deliver(edit download, bob, asked_of(bob, actions(edit download)))
  download.paused(bob)
  deliver(edit download, ann, asked_of(ann, actions(edit download)))
  download.unpaused(bob)
  download.checked(0, "Xk", passed: false)

  expect download.next_action() == :hold(ann, 0)
  for index in 0..2 {
    expect actions(edit download) == [:request(ann, block(0, index))]
    deliver(edit download, ann, [block(0, index)])
  }

  download.checked(0, "ok", passed: true)
  expect actions(edit download) == [:distrust(bob)]
}

test "a liar's blocks in other unfinished pieces are fetched again" {
  var download = download_of(2, 2, queue_size: 2)
  for piece in 0..2 {
    download.offered(ann, [piece])
    blocks = asked_of(ann, actions(edit download))
    deliver(edit download, ann, blocks[..2 - piece])
  }

  download.checked(0, "XX", passed: false)
  download.offered(bob, [1])
  expect asked_of(bob, actions(edit download)) == [block(1, 0), block(1, 1)]
}

test "an idle peer takes on the blocks of a liar that had already left" {
  var download = download_of(2, 2, queue_size: 2)
  download.offered(ann, [1])
  deliver(edit download, ann, asked_of(ann, actions(edit download))[..1])
  download.offered(ann, [0])
  deliver(edit download, ann, asked_of(ann, actions(edit download)))
  download.left(ann)

  // Bob finishes piece 0, which fails and then passes. Cy is asked for the rest of piece 1.
  download.offered(bob, [0])
  download.offered(cy, [1])
  deliver(edit download, bob, asked_of(bob, actions(edit download)))
  download.checked(0, "Xk", passed: false)
  deliver(edit download, bob, asked_of(bob, actions(edit download)))
  download.checked(0, "ok", passed: true)
  expect actions(edit download) == [:distrust(ann), :request(cy, block(1, 0))]
}

test "a peer loses a failed piece by giving a request back, however soon it's willing again" {
  var download = after_shared_failure("oX")
  expect actions(edit download) == [:request(bob, block(0, 0))]
  match each(0..3) {
    0 => download.paused(bob)
    1 => download.refused(bob, block(0, 0))
    else => download.left(bob)
  }

  download.unpaused(bob)
  download.offered_all(bob)
  expect actions(edit download) == [:request(ann, block(0, 0))]
}
