import swarm { Peer }
import ./helpers { actions, ann, bob, download_of }

// This is the README's way out of the stall that NOTES.md asks about. Ann is honest and Bob spoils
// every block. Each pauses after every five blocks, so neither gets through the piece in one go.
test "a piece that keeps failing is settled by leaving it to one peer" {
  chosen = each(ann, bob)
  var download = download_of(1, 16, queue_size: 1)
  var file = List.filled(16, u8(9)), failures = 0, sent = Map<Peer, Int>()
  for peer in [ann, bob] { download.offered_all(peer) }

  for _ in 0..1000 {
    all = actions(edit download)
    for peer in [ann, bob] { download.unpaused(peer) }
    is_pinned = failures >= 3 and not download.is_distrusted(chosen)
    for action in all {
      match action {
        :request(peer, block) if is_pinned and peer != chosen => download.refused(peer, block)
        :request(peer, block) => {
          if download.received(peer, block) { file[block.offset] = u8(Int(peer == bob)) }
          sent.increment(peer)
          if sent[peer] % 5 == 0 { download.paused(peer) }
        }
        :check(piece) => {
          passed = file.all(byte => byte == 0)
          failures += Int(not passed)
          download.checked(piece, file, passed)
        }
        :cancel(_, _) | :distrust(_) => {}
      }
    }
  }

  expect download.is_done() and download.is_distrusted(bob) and not download.is_distrusted(ann)
}
