import random
import swarm { Layout }
import ./helpers { actions, ann, asked_of, bob, deliver, download_of, memory_of }
import ./sieges { Plan, Siege, some_tricks }

test "liars who take turns at spoiling a piece don't fill the memory" {
  var download = download_of(1, 2, queue_size: 1)
  for peer in [ann, bob] { download.offered_all(peer) }

  var early = 0
  for failures in 1..=200 {
    for peer in [ann, bob] {
      download.unpaused(peer)
      other = if peer == ann { bob } else { ann }
      download.paused(other)
      download.gave_up(other, 0)
      deliver(edit download, peer, asked_of(peer, actions(edit download)))
    }

    download.checked(0, [u8(failures), u8(failures)], passed: false)
    if failures == 10 { early = memory_of(download) }
  }

  expect memory_of(download) == early
}

test "memory goes by the number of peers and blocks, however long the trouble lasts" {
  var rng = random.new(each(0..200))
  layout = Layout.new(rng.between(2, 6), rng.between(2, 4), 1)
  var plan = Plan.draw(edit rng, layout, has_clock: each(false, true))
  plan.options.endgame_blocks = each(plan.options.endgame_blocks, 32)

  // The honest peer never joins.
  var siege = Siege.new(plan)
  for _ in 0..rng.between(2, 4) { siege.add_troublemaker(some_tricks(edit rng)) }
  siege.play(rounds: 1000, :delivers)

  expect memory_of(siege.download) <= 4096 + 512 * siege.last_peer * layout.block_count()
}
