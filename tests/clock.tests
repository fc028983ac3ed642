import swarm { Action, Download, Layout, Options, Peer }
import ./helpers { actions, ann, block, deliver, memory_of }

const clocked = Options { has_clock: true, endgame_blocks: 0 }

// Each block has one byte, so its offset is also its index.
fn one_piece(blocks: Int, options: Options = clocked) -> Download {
  Download.new(Layout.new(blocks, blocks, 1), 0, options)
}

fn requests(peer: Peer, indexes: [Int]) -> List<Action> {
  indexes.map(index => Action.request(peer, block(0, index)))
}

fn actions_at(edit download: Download, time: Int) -> List<Action> {
  download.set_time(time)
  actions(edit download)
}

// These two return the actions that follow.
fn offer(edit download: Download, peer: Peer) -> List<Action> {
  download.offered(peer, [0])
  actions(edit download)
}

fn supply(edit download: Download, peer: Peer, indexes: [Int]) -> List<Action> {
  deliver(edit download, peer, indexes.map(index => block(0, index)))
  actions(edit download)
}

test "a peer's queue is its speed plus one" {
  var download = one_piece(100)
  expect offer(edit download, ann) == requests(ann, [0])
  download.set_time(100)
  expect supply(edit download, ann, [0]) == requests(ann, [1, 2])
  download.set_time(200)
  expect supply(edit download, ann, [1, 2]) == requests(ann, [3, 4, 5, 6])

  for (time, speed) in [(2099, 3), (2100, 2), (2200, 0)] {
    expect actions_at(edit download, time) == [] and download.speed_of(ann) == speed
  }

  expect supply(edit download, ann, [3]) == []
}

test "a queue stops at the limit unless its size is set, and leaving forgets the size and speed" {
  var download = one_piece(100, Options { ..clocked, queue_limit: 2 })
  expect offer(edit download, ann) == requests(ann, [0])
  expect supply(edit download, ann, [0]) == requests(ann, [1, 2])
  expect supply(edit download, ann, [1, 2]) == requests(ann, [3, 4])
  download.set_queue_size(ann, 5)
  expect actions(edit download) == requests(ann, [5, 6, 7])

  download.left(ann)
  expect download.speed_of(ann) == 0
  expect offer(edit download, ann) == requests(ann, [3]) and download.speed_of(ann) == 0
}

test "a queue stops at 250 by default" {
  var download = one_piece(1000)
  var asked = offer(edit download, ann).size
  for index in 0..400 { asked += supply(edit download, ann, [index]).size }
  expect asked == 400 + 250 and download.speed_of(ann) == 400
}

test "blocks from before a peer left aren't taken off its new speed" {
  var download = one_piece(100)
  _ = offer(edit download, ann)
  _ = supply(edit download, ann, [0])
  download.left(ann)
  download.set_time(1000)
  _ = offer(edit download, ann)
  _ = supply(edit download, ann, [1])

  for (time, speed) in [(2000, 1), (2999, 1), (3000, 0)] {
    download.set_time(time)
    expect download.speed_of(ann) == speed
  }
}

test "speeds don't fill the memory, even if the time stands still" {
  step = each(0, 10)
  var download = one_piece(2000, Options { ..clocked, queue_limit: 1 })
  _ = offer(edit download, ann)

  var early = 0
  for index in 0..1900 {
    download.set_time(index * step)
    _ = supply(edit download, ann, [index])
    if index == 300 { early = memory_of(download) }
  }

  expect memory_of(download) <= early
}

test "with the clock off, the time is ignored" {
  var download = one_piece(100, Options { endgame_blocks: 0 })
  expect offer(edit download, ann) == requests(ann, List.filled_by(16, index => index))
  expect supply(edit download, ann, [0]) == requests(ann, [16]) and download.speed_of(ann) == 0
  expect actions_at(edit download, 1_000_000) == []
}
