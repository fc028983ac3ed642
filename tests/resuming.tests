import swarm { Download, Layout }
import ./helpers { actions, ann, asked_of, block, bob, deliver, download_of }
import ./restart { restarted }

test "a resumed download keeps its pieces and blocks, and checks what was still unchecked" {
  var download = download_of(3, 2, queue_size: 6)
  download.offered_all(ann)
  _ = actions(edit download)
  deliver(edit download, ann, [block(0, 0), block(0, 1), block(1, 0), block(1, 1), block(2, 1)])
  download.checked(0, "ok", passed: true)

  var resumed = restarted(download)
  expect resumed.is_complete(0) and resumed.complete_count == 1
  expect actions(edit resumed) == [:check(1)]
  resumed.offered_all(bob)
  expect actions(edit resumed) == [:request(bob, block(2, 0))]
}

test "a peer isn't blamed for a bad block from before the restart" {
  var before = download_of(1, 2, queue_size: 2)
  before.offered_all(ann)
  _ = actions(edit before)
  deliver(edit before, ann, [block(0, 0)])

  var download = restarted(before)
  download.offered_all(bob)
  for (bytes, passed) in [("Xk", false), ("ok", true)] {
    deliver(edit download, bob, asked_of(bob, actions(edit download)))
    download.checked(0, bytes, passed)
  }

  expect download.is_done() and actions(edit download) == []
}

test "a record takes about a bit for each piece" {
  var download = Download.new(Layout.new(800, 1), 0)
  download.offered_all(ann)
  while download.next_action() is some(action) {
    if action is :request(_, wanted) { deliver(edit download, ann, [wanted]) }
    if action is :check(piece) { download.checked(piece, "k", passed: true) }
  }

  expect download.resume_record("id").size <= 100 + 32
  expect restarted(download).is_done()
}
