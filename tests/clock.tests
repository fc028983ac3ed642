import swarm { Action, Download, Layout, Options, Peer }
import ./helpers {
  actions, actions_at, ann, block, bob, clocked, cy, deliver, fail_check, leave_blocks, memory_of,
  offer, one_piece, requests, spoil, supply, touch,
}

test "a peer's queue is its speed plus one" {
  var download = one_piece(100)
  expect offer(edit download, ann) == requests(ann, [0])
  download.set_time(100)
  expect supply(edit download, ann, [0]) == requests(ann, [1, 2])
  download.set_time(200)
  expect supply(edit download, ann, [1, 2]) == requests(ann, [3, 4, 5, 6])

  for (time, speed) in [(2099, 3), (2100, 2), (2200, 0)] {
    expect actions_at(edit download, time) == [] and download.speed_of(ann) == speed
  }

  expect supply(edit download, ann, [3]) == []
}

test "a queue stops at the limit unless its size is set, and leaving forgets the size and speed" {
  var download = one_piece(100, Options { ..clocked, queue_limit: 2 })
  expect offer(edit download, ann) == requests(ann, [0])
  expect supply(edit download, ann, [0]) == requests(ann, [1, 2])
  expect supply(edit download, ann, [1, 2]) == requests(ann, [3, 4])
  download.set_queue_size(ann, 5)
  expect actions(edit download) == requests(ann, [5, 6, 7])

  download.left(ann)
  expect download.speed_of(ann) == 0
  expect offer(edit download, ann) == requests(ann, [3]) and download.speed_of(ann) == 0
}

test "a queue stops at 250 by default" {
  var download = one_piece(1000)
  var asked = offer(edit download, ann).size
  for index in 0..400 { asked += supply(edit download, ann, [index]).size }
  expect asked == 400 + 250 and download.speed_of(ann) == 400
}

test "blocks from before a peer left aren't taken off its new speed" {
  var download = one_piece(100)
  _ = offer(edit download, ann)
  _ = supply(edit download, ann, [0])
  download.left(ann)
  download.set_time(1000)
  _ = offer(edit download, ann)
  _ = supply(edit download, ann, [1])

  for (time, speed) in [(2000, 1), (2999, 1), (3000, 0)] {
    download.set_time(time)
    expect download.speed_of(ann) == speed
  }
}

test "speeds don't fill the memory, even if the time stands still" {
  step = each(0, 10)
  var download = one_piece(2000, Options { ..clocked, queue_limit: 1 })
  _ = offer(edit download, ann)

  var early = 0
  for index in 0..1900 {
    download.set_time(index * step)
    _ = supply(edit download, ann, [index])
    if index == 300 { early = memory_of(download) }
  }

  expect memory_of(download) <= early
}

test "a request times out when its timeout has passed, and no sooner" {
  var download = one_piece(2)
  expect download.deadline() is none
  expect offer(edit download, ann) == requests(ann, [0]) and download.deadline() == 30_000
  download.set_time(10_000)
  expect offer(edit download, bob) == requests(bob, [1])
  expect supply(edit download, bob, [1]) == []

  expect actions_at(edit download, 29_999) == []
  expect actions_at(edit download, 30_000)
    == [:cancel(ann, block(0, 0)), :request(bob, block(0, 0))]
  expect download.deadline() == 60_000
  expect supply(edit download, bob, [0]) == [:check(0)] and download.deadline() is none
}

test "an earlier time is ignored, and requests time out in the order they were made" {
  var download = one_piece(2)
  download.set_time(5000)
  expect offer(edit download, bob) == requests(bob, [0])
  for time in [1000, -1, Int.min_value()] { download.set_time(time) }
  expect offer(edit download, ann) == requests(ann, [1])

  expect actions_at(edit download, 34_999) == []
  expect actions_at(edit download, 1_000_000)
    == [:cancel(bob, block(0, 0)), :cancel(ann, block(0, 1)), :request(bob, block(0, 0))]
  expect download.deadline() == 1_030_000
}

test "a request's timer begins when it's returned, and afresh if it's made again" {
  var download = one_piece(1)
  download.offered(ann, [0])
  expect download.deadline() is none
  expect actions_at(edit download, 40_000) == requests(ann, [0]) and download.deadline() == 70_000

  download.set_time(50_000)
  download.timed_out(ann, block(0, 0))
  expect download.deadline() is none
  expect actions(edit download) == [:cancel(ann, block(0, 0)), :request(ann, block(0, 0))]
  expect actions_at(edit download, 79_999) == [] and download.deadline() == 80_000
}

test "a deadline that's too large to express never comes" {
  last = Int.max_value()
  var download = one_piece(2, Options { ..clocked, request_timeout: last })
  _ = offer(edit download, ann)
  download.set_time(1)
  _ = offer(edit download, bob)
  expect download.deadline() == last

  expect actions_at(edit download, last) == [:cancel(ann, block(0, 0))]
  expect download.deadline() is none
  expect supply(edit download, bob, [1]) == requests(bob, [0]) and download.speed_of(bob) == 1
}

test "a record keeps no times or speeds" {
  var timed = one_piece(3), untimed = one_piece(3, Options {})
  timed.set_time(50_000)
  _ = offer(edit timed, ann) + supply(edit timed, ann, [0])
  _ = offer(edit untimed, ann) + supply(edit untimed, ann, [0])
  saved = timed.resume_record("id")
  expect saved == untimed.resume_record("id")

  var download = Download.resume(timed.layout, "id", saved, 0, clocked)
  expect download.deadline() is none
  expect offer(edit download, ann) == requests(ann, [1]) and download.deadline() == 30_000
}

// Ann's top speed is 3 and her speed is 0. Bob's are both 1, and he was last asked.
fn shared_by_fast_ann_and_slow_bob() -> Download {
  var download = one_piece(4)
  expect offer(edit download, ann) == requests(ann, [0])
  download.set_time(100)
  expect supply(edit download, ann, [0]) == requests(ann, [1, 2])
  expect offer(edit download, bob) == requests(bob, [3])
  download.set_time(200)
  expect supply(edit download, ann, [1, 2]) == []
  download.set_time(10_000)
  expect supply(edit download, bob, [3]) == [:check(0)]
  expect download.speed_of(ann) == 0 and download.speed_of(bob) == 1
  download
}

test "at its first failure, a piece goes to the peer with the highest top speed" {
  var download = shared_by_fast_ann_and_slow_bob()
  expect fail_check(edit download) == requests(ann, [0])
}

test "a failed piece doesn't go to a peer that's paused, or for a speed from before it left" {
  var download = shared_by_fast_ann_and_slow_bob()
  if each(true, false) {
    download.paused(ann)
  } else {
    download.left(ann)
    download.offered(ann, [0])
  }

  expect fail_check(edit download) == requests(bob, [0, 1])
}

test "the fastest peer loses a failed piece by a later setback, but not an earlier one" {
  var download = shared_by_fast_ann_and_slow_bob()
  download.paused(ann)
  download.unpaused(ann)
  expect fail_check(edit download) == requests(ann, [0])

  download.paused(ann)
  download.unpaused(ann)
  expect actions(edit download) == requests(bob, [0, 1])
}

test "if no peer counts for a failed piece, the next to be asked takes it" {
  var download = shared_by_fast_ann_and_slow_bob()
  for peer in [ann, bob] { download.paused(peer) }
  expect fail_check(edit download) == []
  expect offer(edit download, cy) == requests(cy, [0])

  for peer in [ann, bob] { download.unpaused(peer) }
  expect actions(edit download) == []
}

test "the fastest peer is chosen after any blame" {
  var download = Download.new(Layout.new(2, 1, 1), 0, clocked)
  expect offer(edit download, ann) == requests(ann, [0])
  expect supply(edit download, ann, [0]) == [:check(0)]

  // Cy has waited longer than Bob, but has never delivered.
  download.offered(cy, [0])
  download.offered_all(bob)
  expect actions(edit download) == [:request(bob, block(1, 0))]
  deliver(edit download, bob, [block(1, 0)])
  download.checked(0, "X", passed: false)
  expect actions(edit download) == [:distrust(ann), :check(1), :request(bob, block(0, 0))]
}

// Their top speeds tie at the first failure. The time is still 0.
fn held_by_bob(options: Options = clocked) -> Download {
  var download = one_piece(2, options)
  for peer in [ann, bob] { download.set_queue_size(peer, 1) }
  expect offer(edit download, ann) == requests(ann, [0])
  expect offer(edit download, bob) == requests(bob, [1])
  expect supply(edit download, ann, [0]) + supply(edit download, bob, [1]) == [:check(0)]
  expect fail_check(edit download) == requests(ann, [0])

  deliver(edit download, ann, [block(0, 0)])
  download.paused(ann)
  download.unpaused(ann)
  expect actions(edit download) == requests(bob, [1])
  expect supply(edit download, bob, [1]) == [:check(0)]
  expect fail_check(edit download) == [:hold(bob, 0), :request(bob, block(0, 0))]
  download
}

test "a hold is given up when its timeout has passed since its last block, and no sooner" {
  var download = held_by_bob()
  download.set_time(1000)
  deliver(edit download, bob, [block(0, 0)])
  download.paused(bob)
  expect actions(edit download) == [] and download.deadline() == 121_000

  expect actions_at(edit download, 120_999) == []
  expect actions_at(edit download, 121_000) == [:request(ann, block(0, 1)), :hold(ann, 0)]
  expect download.deadline() == 151_000
}

test "a hold that runs out leaves its request open, and that block restarts the next hold's timer" {
  var download = held_by_bob(Options { ..clocked, hold_timeout: 1000 })
  expect download.deadline() == 1000
  expect actions_at(edit download, 1000) == [:request(ann, block(0, 1)), :hold(ann, 0)]
  expect download.deadline() == 2000

  download.set_time(1500)
  expect supply(edit download, bob, [0]) == [] and download.deadline() == 2500
}

test "a holder's late block restarts its hold's timer, and another peer's doesn't" {
  var download = held_by_bob()
  download.paused(bob)
  download.set_time(1000)
  expect not download.received(ann, block(0, 0)) and download.deadline() == 120_000
  expect supply(edit download, bob, [0]) == [] and download.deadline() == 121_000
}

test "a hold's timer runs on while its piece waits for its check" {
  var download = Download.new(Layout.new(8, 4, 1), 0, clocked)
  for number in 0..2 { touch(edit download, Peer(100 + number), 0, 1) }
  expect offer(edit download, ann) == [:request(ann, block(0, 0)), :hold(ann, 0)]

  download.set_time(1000)
  expect supply(edit download, ann, [0]) == requests(ann, [1, 2])
  expect supply(edit download, ann, [1]) == requests(ann, [3])
  expect supply(edit download, ann, [2]) == []
  expect supply(edit download, ann, [3]) == [:check(0)] and download.deadline() == 121_000

  expect actions_at(edit download, 121_000) == [] and download.deadline() is none
  download.checked(0, "good", passed: true)
  expect download.is_complete(0)
}

test "with the clock on, a holder is asked first for a piece that has failed three times" {
  (liars, has_clock, first) = each((3, true, 0), (2, true, 1), (3, false, 1))
  options = Options { has_clock, queue_size: 1, endgame_blocks: 0 }
  var download = Download.new(Layout.new(8, 4, 1), 0, options)
  for number in 0..liars { spoil(edit download, Peer(100 + number), 0) }
  leave_blocks(edit download, bob, piece: 1, blocks: 1)

  // Cy's offer makes piece 1 the rarer.
  download.paused(cy)
  expect offer(edit download, cy) == []
  download.set_queue_size(ann, 1)
  expect offer(edit download, ann) == [:request(ann, block(0, 0)), :hold(ann, 0)]
  download.offered(ann, [1])
  expect actions(edit download) == []
  expect supply(edit download, ann, [0]) == [:request(ann, block(first, 1))]
}

test "giving up sooner stops a hold's timer" {
  var download = held_by_bob()
  for peer in [ann, bob] { download.paused(peer) }
  expect download.deadline() == 120_000
  download.gave_up(bob, 0)
  expect download.deadline() is none
}

test "a hold whose deadline is too large to express never runs out" {
  var download = held_by_bob(Options { ..clocked, hold_timeout: Int.max_value() })
  download.set_time(1)
  deliver(edit download, bob, [block(0, 0)])
  expect actions(edit download) == requests(bob, [1]) and download.deadline() == 30_001
  download.paused(bob)
  expect download.deadline() is none and actions_at(edit download, Int.max_value()) == []
}

test "with the clock off, the time is ignored" {
  var download = one_piece(100, Options { endgame_blocks: 0 })
  expect offer(edit download, ann) == requests(ann, List.filled_by(16, index => index))
  expect supply(edit download, ann, [0]) == requests(ann, [16]) and download.speed_of(ann) == 0
  expect actions_at(edit download, 1_000_000) == [] and download.deadline() is none
}
