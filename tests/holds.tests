import swarm { Block, Download, Layout, Options, Peer }
import ./helpers {
  actions, ann, block, bob, cy, deliver, download_of, fail_check, fetch, leave_blocks, offer,
  requests, supply, touch,
}
import ./restart { restarted }

type Setback = pause | timeout | refusal | departure

// Reports a setback over a request, and then that the peer is willing again.
fn stumble(edit download: Download, peer: Peer, request: Block, setback: Setback) {
  match setback {
    :pause => download.paused(peer)
    :timeout => download.timed_out(peer, request)
    :refusal => download.refused(peer, request)
    :departure => download.left(peer)
  }

  if setback is :pause { download.unpaused(peer) }
  if setback is :refusal | :departure { download.offered_all(peer) }
}

// Ann is honest and Bob spoils every block. Neither gets through the piece in one go.
test "a piece is finished though its peers have a setback after every 15 blocks" {
  setback = each(Setback.all)
  var download = Download.new(Layout.new(16, 16, 1), 0)
  var file = List.filled(16, u8(9)), failures = 0, streaks = Map<Peer, Int>()
  for peer in each([ann, bob], [bob, ann]) { download.offered_all(peer) }

  // Peers answer either at once, or once every request has been sent.
  is_prompt = each(true, false)
  for _ in 0..1000 {
    all = if is_prompt { [download.next_action() else break] } else { actions(edit download) }
    for action in all {
      if action is :request(peer, wanted) {
        if streaks.get(peer) == 15 {
          streaks[peer] = 0
          stumble(edit download, peer, wanted, setback)
        } else if download.received(peer, wanted) {
          streaks.increment(peer)
          file[wanted.offset] = u8(Int(peer == bob))
        }
      } else if action is :check(piece) {
        passed = file.all(byte => byte == 0)
        failures += Int(not passed)
        download.checked(piece, file, passed)
      }
    }
  }

  expect failures <= 3 and download.is_done()
  expect download.is_distrusted(bob) and not download.is_distrusted(ann)
}

// Ann is honest, and Bob spoils every block. They've shared the piece twice, and Ann was last
// asked.
fn after_two_failures() -> Download {
  var download = download_of(1, 2, queue_size: 1)
  for peer in [ann, bob] { download.offered_all(peer) }
  expect actions(edit download) == [:request(ann, block(0, 0)), :request(bob, block(0, 1))]
  deliver(edit download, ann, [block(0, 0)])
  deliver(edit download, bob, [block(0, 1)])
  expect actions(edit download) == [:check(0)]
  download.checked(0, "oX", passed: false)

  expect actions(edit download) == [:request(bob, block(0, 0))]
  deliver(edit download, bob, [block(0, 0)])
  download.paused(bob)
  download.unpaused(bob)
  expect actions(edit download) == [:request(ann, block(0, 1))]
  deliver(edit download, ann, [block(0, 1)])
  expect actions(edit download) == [:check(0)]
  download.checked(0, "Xk", passed: false)
  download
}

fn held_by_ann() -> Download {
  var download = after_two_failures()
  expect actions(edit download) == [:hold(ann, 0), :request(ann, block(0, 0))]
  download
}

fn after_ann_pauses_halfway() -> Download {
  var download = held_by_ann()
  deliver(edit download, ann, [block(0, 0)])
  download.paused(ann)
  expect actions(edit download) == []
  download
}

test "a holder carries on after a pause" {
  var download = after_ann_pauses_halfway()
  download.unpaused(ann)
  expect actions(edit download) == [:request(ann, block(0, 1))]
  deliver(edit download, ann, [block(0, 1)])
  download.checked(0, "ok", passed: true)
  expect actions(edit download) == [:distrust(bob)] and download.is_done()
}

test "a holder that times out doesn't give way" {
  var download = held_by_ann()
  download.timed_out(ann, block(0, 0))
  expect actions(edit download) == [:cancel(ann, block(0, 0)), :request(ann, block(0, 0))]
}

test "a holder carries on after leaving or refusing, and isn't announced again" {
  var download = held_by_ann()
  if each(true, false) { download.left(ann) } else { download.refused(ann, block(0, 0)) }
  expect actions(edit download) == []
  download.offered(ann, [0])
  expect actions(edit download) == [:request(ann, block(0, 0))]
}

test "after giving up, the next peer holds the piece until it's exposed" {
  var download = after_ann_pauses_halfway()
  download.gave_up(ann, 0)
  expect actions(edit download) == [:request(bob, block(0, 1)), :hold(bob, 0)]
  deliver(edit download, bob, [block(0, 1)])
  download.checked(0, "oX", passed: false)
  expect actions(edit download) == [:hold(bob, 0), :request(bob, block(0, 0))]

  download.unpaused(ann)
  deliver(edit download, bob, [block(0, 0)])
  download.paused(bob)
  expect actions(edit download) == []
  download.unpaused(bob)
  expect actions(edit download) == [:request(bob, block(0, 1))]
  deliver(edit download, bob, [block(0, 1)])
  download.checked(0, "XX", passed: false)
  expect actions(edit download) == [:distrust(bob), :request(ann, block(0, 0)), :hold(ann, 0)]
}

test "giving up is ignored unless it names a piece and its holder" {
  var download = after_ann_pauses_halfway()
  download.gave_up(bob, 0)
  for piece in [5, -1, Int.max_value(), Int.min_value()] { download.gave_up(ann, piece) }
  expect actions(edit download) == []

  download.unpaused(ann)
  expect actions(edit download) == [:request(ann, block(0, 1))]
}

test "giving up on a holder that has had no setback frees the piece, and leaves its request open" {
  var download = held_by_ann()
  download.gave_up(ann, 0)
  expect actions(edit download) == [:request(bob, block(0, 1)), :hold(bob, 0)]
  expect download.received(ann, block(0, 0)) and not download.is_distrusted(ann)
}

test "a hold that has already ended isn't announced" {
  var download = after_two_failures()
  download.gave_up(ann, 0)
  expect actions(edit download) == [:request(bob, block(0, 0)), :hold(bob, 0)]
}

test "a record keeps no holds, and no count of failures" {
  var download = restarted(after_ann_pauses_halfway())
  download.offered(bob, [0])
  expect actions(edit download) == [:request(bob, block(0, 1))]

  deliver(edit download, bob, [block(0, 1)])
  download.checked(0, "oX", passed: false)
  expect actions(edit download) == [:request(bob, block(0, 0)), :request(bob, block(0, 1))]
}

test "a held piece takes a late block from its holder, and from nobody else" {
  var download = after_ann_pauses_halfway()
  expect not download.received(bob, block(0, 1))
  deliver(edit download, ann, [block(0, 1)])
  download.checked(0, "ok", passed: true)
  expect actions(edit download) == [:distrust(bob)] and download.is_done()
}

test "between holds, a piece that has failed twice takes anyone's late block" {
  var download = after_ann_pauses_halfway()
  download.gave_up(ann, 0)
  deliver(edit download, each(ann, bob), [block(0, 1)])
  expect actions(edit download) == [:check(0)]
}

// Here Ann lies too. If Bob could finish the piece each time that I give up, it would always be
// held for her again, and Cy would never be asked.
test "between holds, a piece that has failed three times only takes the last asked peer's" {
  var download = after_ann_pauses_halfway()
  download.paused(bob)
  download.offered(cy, [0])
  download.gave_up(ann, 0)
  deliver(edit download, bob, [block(0, 1)])
  download.checked(0, "XX", passed: false)
  expect actions(edit download) == [:hold(ann, 0)]

  download.gave_up(ann, 0)
  deliver(edit download, ann, [block(0, 0)])
  expect not download.received(bob, block(0, 1))
  expect actions(edit download) == [:request(cy, block(0, 1)), :hold(cy, 0)]
}

// Piece 0 has no blocks left, and has never failed.
fn touched_by(liars: Int) -> Download {
  var download = download_of(2, 2, queue_size: 1, endgame_blocks: 32)
  for number in 0..liars { touch(edit download, Peer(100 + number), 0, 1) }
  for peer in [ann, bob] { download.offered(peer, [0]) }
  download
}

test "a piece that has lost one liar's blocks is still shared" {
  var download = touched_by(1)
  expect actions(edit download) == [:request(ann, block(0, 0)), :request(bob, block(0, 1))]
}

test "a piece that has lost two liars' blocks is held by the next peer to be asked" {
  var download = touched_by(2)
  expect actions(edit download) == [:request(ann, block(0, 0)), :hold(ann, 0)]

  // It stays partial with no blocks, and only takes her late ones.
  download.paused(ann)
  expect actions(edit download) == [] and not download.received(bob, block(0, 0))
  deliver(edit download, ann, [block(0, 0)])

  download.gave_up(ann, 0)
  expect actions(edit download) == [:request(bob, block(0, 1)), :hold(bob, 0)]
}

test "a piece that has lost two liars' blocks is held again at its first failure" {
  var download = touched_by(2)
  _ = actions(edit download)
  deliver(edit download, ann, [block(0, 0)])
  download.gave_up(ann, 0)
  _ = actions(edit download)
  deliver(edit download, bob, [block(0, 1)])
  download.checked(0, "Xk", passed: false)
  expect actions(edit download) == [:hold(bob, 0), :request(bob, block(0, 0))]
}

test "a dispute goes by liars and not by their blocks, and a record keeps no count of them" {
  (liars, blocks, restarts, is_held) =
    each((1, 2, false, false), (2, 1, false, true), (2, 1, true, false))
  options = Options { queue_size: 1, endgame_blocks: 0 }
  var download = Download.new(Layout.new(8, 4, 1), 0, options)
  for number in 0..liars { touch(edit download, Peer(100 + number), 0, 1, blocks) }
  if restarts { download = restarted(download, options) }

  for peer in [ann, bob] { download.offered(peer, [0]) }
  expect download.next_action() == :request(ann, block(0, 0))
  expect actions(edit download)
    == [if is_held { :hold(ann, 0) } else { :request(bob, block(0, 1)) }]
}

test "requests stay open when their piece becomes disputed, and the next peer asked holds it" {
  var download = download_of(2, 4, queue_size: 1)
  touch(edit download, Peer(100), 0, 1)
  liar = Peer(101)
  leave_blocks(edit download, liar, piece: 0, blocks: 1)
  expect fetch(edit download, liar, piece: 1, blocks: 4) == [:check(1)]
  expect offer(edit download, ann) == requests(ann, [1])
  expect offer(edit download, bob) == requests(bob, [2])

  expect fail_check(edit download, piece: 1) == [:distrust(liar)]
  expect supply(edit download, bob, [2]) == [:request(bob, block(0, 0)), :hold(bob, 0)]
  expect supply(edit download, ann, [1]) == []
}
