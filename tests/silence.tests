// An honest peer that has timed out, and pauses while it waits for its turn among silent ones.

import swarm { Block, Download, Layout, Options, Peer }
import ./helpers { ann }

// Ann misses what she's asked at first, and answers each later request in a second. She pauses for
// a second at 45 seconds, and every `period` after that. With no clock, the timers are run here.
fn expect_done_within(minutes: Int, silent_peers: Int, period: Int, has_clock: Bool) {
  var download = Download.new(Layout.new(16, 16, 1), 0, Options { has_clock })
  var asked_at = Map<(Peer, Block), Int>()
  for number in 0..silent_peers { download.offered_all(Peer(100 + number)) }
  download.offered_all(ann)

  for second in 0..=minutes * 60 {
    download.set_time(second * 1000)
    if second % period == 46 { download.unpaused(ann) }
    if second % period == 45 {
      download.paused(ann)
      asked_at.retain(((peer, _), _) => peer != ann)
    }

    for (peer, block), time in copy asked_at {
      if peer == ann and time > 0 {
        expect download.received(ann, block)
        asked_at.swap_remove((ann, block))
      } else if not has_clock and second - time >= 30 {
        download.timed_out(peer, block)
      }
    }

    while download.next_action() is some(action) {
      match action {
        :request(peer, block) => asked_at[(peer, block)] = second
        :cancel(peer, block) => _ = asked_at.swap_remove((peer, block))
        :check(piece) => download.checked(piece, List.filled(16, u8(0)), passed: true)
        :distrust(_) | :hold(_, _) => panic("nobody lies")
      }
    }
  }

  expect download.is_done()
}

test "silent peers don't shut out one that has timed out, and pauses while it waits" {
  (minutes, silent_peers, period) = each((10, 3, 60), (30, 20, 60), (30, 11, 300))
  expect_done_within(minutes, silent_peers, period, has_clock: each(true, false))
}
