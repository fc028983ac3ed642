// Who is asked for a piece that has failed once.

import swarm { Download, Peer }
import ./helpers {
  actions, ann, asked_of, block, bob, cy, deliver, download_of, fail_check, leave_blocks, offer,
  requests, spoil, supply,
}

// Cy and Ann have filled piece 1, and Ann was last asked. Bob has waited longer than she has.
fn before_the_check() -> Download {
  var download = download_of(2, 4, queue_size: 1)
  download.offered(bob, [])
  leave_blocks(edit download, cy, piece: 1, blocks: 3)
  download.offered(ann, [1])
  deliver(edit download, ann, asked_of(ann, actions(edit download)))
  expect actions(edit download) == [:check(1)]
  download
}

fn kept_by_ann() -> Download {
  var download = before_the_check()
  expect fail_check(edit download, piece: 1) == [:request(ann, block(1, 0))]
  download
}

fn is_open_to_bob(edit download: Download) -> Bool {
  download.offered(bob, [1])
  asked_of(bob, actions(edit download)) != []
}

test "a setback before the check costs the last asked peer a failed piece" {
  var download = before_the_check()
  download.offered(bob, [1])
  has_setback = each(true, false)
  if has_setback {
    download.paused(ann)
    download.unpaused(ann)
  }

  expect fail_check(edit download, piece: 1)
    == [:request(if has_setback { bob } else { ann }, block(1, 0))]
}

// Piece 0 is partial too, since Cy has timed out on it.
fn after_ann_times_out() -> Download {
  var download = kept_by_ann()
  expect offer(edit download, cy) == requests(cy, [0])
  download.timed_out(cy, block(0, 0))
  download.left(cy)

  deliver(edit download, ann, [block(1, 0)])
  expect actions(edit download) == [:request(ann, block(1, 1))]
  download.timed_out(ann, block(1, 1))
  expect actions(edit download) == [:cancel(ann, block(1, 1)), :request(ann, block(1, 1))]
  download
}

test "a peer that has timed out keeps nobody out of a failed piece" {
  var download = after_ann_times_out()
  expect is_open_to_bob(edit download)
}

test "a peer that has timed out keeps a failed piece once it delivers, even for another piece" {
  var download = after_ann_times_out()
  download.set_queue_size(ann, 2)
  expect offer(edit download, ann) == []
  expect supply(edit download, ann, [0]) == requests(ann, [1])
  expect not is_open_to_bob(edit download)
}

test "a peer loses a failed piece when that becomes disputed" {
  var download = kept_by_ann()
  liars = each(1, 2)
  for number in 0..liars {
    liar = Peer(100 + number)
    download.offered(liar, [1])
    deliver(edit download, liar, [block(1, 3)])
    spoil(edit download, liar, 0)
  }

  expect is_open_to_bob(edit download) == (liars == 2)
}
