import ./helpers { actions, ann, asked_of, bob, deliver, download_of, memory_of }

test "liars who take turns at spoiling a piece don't fill the memory" {
  var download = download_of(1, 2, queue_size: 1)
  for peer in [ann, bob] { download.offered_all(peer) }

  var early = 0
  for failures in 1..=200 {
    for peer in [ann, bob] {
      download.unpaused(peer)
      other = if peer == ann { bob } else { ann }
      download.paused(other)
      download.gave_up(other, 0)
      deliver(edit download, peer, asked_of(peer, actions(edit download)))
    }

    download.checked(0, [u8(failures), u8(failures)], passed: false)
    if failures == 10 { early = memory_of(download) }
  }

  expect memory_of(download) == early
}
