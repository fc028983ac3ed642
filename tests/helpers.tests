// What the tests share. Each block has one byte, so its offset is also its index.

import sim
import swarm { Action, Block, Count, Download, Layout, Options, Peer }

pub const ann = Peer(1)
pub const bob = Peer(2)
pub const cy = Peer(3)

pub const clocked = Options { has_clock: true, endgame_blocks: 0 }
pub const unclocked = Options { endgame_blocks: 0 }

pub fn download_of(
  pieces: Int,
  blocks_each: Int,
  queue_size: Count,
  endgame_blocks: Size = 0,
) -> Download {
  Download.new(Layout.new(pieces * blocks_each, blocks_each, 1), 0, Options {
    queue_size,
    endgame_blocks,
  })
}

pub fn one_piece(blocks: Int, options: Options = clocked) -> Download {
  Download.new(Layout.new(blocks, blocks, 1), 0, options)
}

pub fn block(piece: Int, offset: Int) -> Block { Block { piece, offset, size: 1 } }

pub fn actions(edit download: Download) -> List<Action> {
  var all = List<Action>()
  while download.next_action() is some(action) { all.push(action) }
  all
}

pub fn actions_at(edit download: Download, time: Int) -> List<Action> {
  download.set_time(time)
  actions(edit download)
}

pub fn asked_of(peer: Peer, all: [Action]) -> List<Block> {
  all.filter_map(action => if action is :request(who, what) and who == peer { what } else { none })
}

pub fn deliver(edit download: Download, peer: Peer, blocks: [Block]) {
  for one in blocks { expect download.received(peer, one) }
}

// Returns requests for some blocks of piece 0.
pub fn requests(peer: Peer, indexes: [Int]) -> List<Action> {
  indexes.map(index => Action.request(peer, block(0, index)))
}

// A peer offers piece 0. Returns the actions that follow.
pub fn offer(edit download: Download, peer: Peer) -> List<Action> {
  download.offered(peer, [0])
  actions(edit download)
}

// A peer supplies some blocks of piece 0. Returns the actions that follow.
pub fn supply(edit download: Download, peer: Peer, indexes: [Int]) -> List<Action> {
  deliver(edit download, peer, indexes.map(index => block(0, index)))
  actions(edit download)
}

// A peer offers a piece, and supplies its first few blocks as it's asked for them. Returns the
// actions that follow the last one.
pub fn fetch(edit download: Download, peer: Peer, piece: Int, blocks: Int) -> List<Action> {
  download.offered(peer, [piece])
  var latest = actions(edit download), asked = List<Block>()
  for index in 0..blocks {
    asked += asked_of(peer, latest)
    expect asked.has(block(piece, index)) and download.received(peer, block(piece, index))
    latest = actions(edit download)
  }

  latest
}

pub fn leave_blocks(edit download: Download, peer: Peer, piece: Int, blocks: Int) {
  _ = fetch(edit download, peer, piece, blocks)
  download.left(peer)
}

// Reports that a piece has failed, and returns the actions that follow.
pub fn fail_check(edit download: Download, piece: Int = 0) -> List<Action> {
  download.checked(piece, List.filled(download.layout.size_of(piece), u8(9)), passed: false)
  actions(edit download)
}

// A liar is distrusted for supplying the whole of a piece.
pub fn spoil(edit download: Download, liar: Peer, piece: Int) {
  expect fetch(edit download, liar, piece, download.layout.blocks_in(piece)) == [:check(piece)]
  expect fail_check(edit download, piece) == [:distrust(liar)] and download.is_distrusted(liar)
}

// A liar leaves blocks in one piece, which are discarded when it spoils another.
pub fn touch(edit download: Download, liar: Peer, touched: Int, spoiled: Int, blocks: Int = 1) {
  leave_blocks(edit download, liar, touched, blocks)
  spoil(edit download, liar, spoiled)
}

// Returns how many bytes a download holds on the heap, which is what it takes to copy it.
pub fn memory_of(download: Download) -> Int {
  var kept: Download? = none
  sim.bytes_allocated(() => { kept = download })
}
