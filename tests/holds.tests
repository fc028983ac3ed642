import swarm { Block, Download, Layout, Peer }
import ./helpers { actions, ann, bob }

type Setback = pause | timeout | refusal | departure

// Reports a setback over a request, and then that the peer is willing again.
fn stumble(edit download: Download, peer: Peer, request: Block, setback: Setback) {
  match setback {
    :pause => download.paused(peer)
    :timeout => download.timed_out(peer, request)
    :refusal => download.refused(peer, request)
    :departure => download.left(peer)
  }

  if setback is :pause { download.unpaused(peer) }
  if setback is :refusal | :departure { download.offered_all(peer) }
}

// Ann is honest and Bob spoils every block. Neither gets through the piece in one go.
test "a piece is finished though its peers have a setback after every 15 blocks" {
  setback = each(Setback.all)
  var download = Download.new(Layout.new(16, 16, 1), 0)
  var file = List.filled(16, u8(9)), failures = 0, streaks = Map<Peer, Int>()
  for peer in each([ann, bob], [bob, ann]) { download.offered_all(peer) }

  // Peers answer either at once, or once every request has been sent.
  is_prompt = each(true, false)
  for _ in 0..1000 {
    all = if is_prompt { [download.next_action() else break] } else { actions(edit download) }
    for action in all {
      if action is :request(peer, wanted) {
        if streaks.get(peer) == 15 {
          streaks[peer] = 0
          stumble(edit download, peer, wanted, setback)
        } else if download.received(peer, wanted) {
          streaks.increment(peer)
          file[wanted.offset] = u8(Int(peer == bob))
        }
      } else if action is :check(piece) {
        passed = file.all(byte => byte == 0)
        failures += Int(not passed)
        download.checked(piece, file, passed)
      }
    }
  }

  expect failures <= 3 and download.is_done()
  expect download.is_distrusted(bob) and not download.is_distrusted(ann)
}
