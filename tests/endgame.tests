import swarm { Block, Download, Layout, Options, Peer }
import ./helpers {
  actions, ann, asked_of, block, bob, cy, deliver, download_of, offer, requests, supply,
}

test "only the final few requests are duplicated, and the loser is canceled" {
  var download = download_of(1, 3, queue_size: 3, endgame_blocks: 2)
  download.offered_all(ann)
  _ = actions(edit download)
  download.offered_all(bob)
  expect actions(edit download) == []

  deliver(edit download, ann, [block(0, 0)])
  expect actions(edit download) == [:request(bob, block(0, 1)), :request(bob, block(0, 2))]

  deliver(edit download, bob, [block(0, 2)])
  expect actions(edit download) == [:cancel(ann, block(0, 2))]
  expect not download.received(ann, block(0, 2))
}

test "duplicates go by all the missing blocks, even those that nobody offers" {
  var download = download_of(2, 4, queue_size: 4, endgame_blocks: 7)
  expect offer(edit download, ann) == requests(ann, [0, 1, 2, 3])
  expect offer(edit download, bob) == []
  expect supply(edit download, ann, [0]) == requests(bob, [1, 2, 3])
}

test "a block is asked of at most two peers" {
  var download = download_of(1, 1, queue_size: 3, endgame_blocks: 9)
  for peer in [ann, bob, cy] { download.offered_all(peer) }
  expect actions(edit download).size == 2
}

test "a peer fetches what nobody is fetching before it duplicates" {
  var download = download_of(2, 1, queue_size: 2, endgame_blocks: 9)
  download.offered(ann, [0])
  _ = actions(edit download)
  download.offered_all(bob)
  expect asked_of(bob, actions(edit download)) == [block(1, 0), block(0, 0)]
}

test "a duplicate outlives the request that it copied" {
  var download = download_of(1, 1, queue_size: 1, endgame_blocks: 9)
  for peer in [ann, bob] { download.offered_all(peer) }
  _ = actions(edit download)
  download.left(ann)
  deliver(edit download, bob, [block(0, 0)])
  expect actions(edit download) == [:check(0)]
}

// Ann offers piece 0, and answers each request in a second. A new liar comes every half second, and
// at once answers its requests for piece 1, and for the blocks that Ann is being asked for.
test "an honest peer finishes its piece, though one new liar after another wins its duplicates" {
  var download = Download.new(Layout.new(5, 4, 1), 0, Options { has_clock: true })
  var file = List.filled(5, u8(9)), asked_at = Map<Block, Int>(), liar = Peer(100)
  download.offered(ann, [0])

  for now in 0..=600_000 by 500 {
    download.set_time(now)
    for wanted, time in copy asked_at {
      if now - time < 1000 { continue }
      deliver(edit download, ann, [wanted])
      file[wanted.offset] = 0
      asked_at.swap_remove(wanted)
    }

    download.left(liar)
    liar = Peer(Int(liar) + 1)
    download.set_queue_size(liar, 5)
    download.offered_all(liar)

    loop {
      all = actions(edit download)
      if all.is_empty() { break }
      for action in all {
        match action {
          :request(peer, wanted) => if peer == ann { asked_at[wanted] = now }
          :cancel(peer, wanted) => if peer == ann { asked_at.swap_remove(wanted) }
          :check(piece) => {
            bytes = file[4 * piece..].first_items(4)
            download.checked(piece, bytes, passed: bytes.all(byte => byte == 0))
          }
          :distrust(_) | :hold(_, _) => {}
        }
      }

      for wanted in asked_of(liar, all) {
        if (wanted.piece == 1 or asked_at.has(wanted)) and download.received(liar, wanted) {
          file[4 * wanted.piece + wanted.offset] = 1
        }
      }
    }

    if download.is_complete(0) { break }
  }

  expect download.is_complete(0) and not download.is_distrusted(ann)
}
