// Helpers for downloads of one piece.

import swarm { Action, Download, Layout, Options, Peer }
import ./helpers { actions, block, deliver }

pub const clocked = Options { has_clock: true, endgame_blocks: 0 }

// Each block has one byte, so its offset is also its index.
pub fn one_piece(blocks: Int, options: Options = clocked) -> Download {
  Download.new(Layout.new(blocks, blocks, 1), 0, options)
}

pub fn requests(peer: Peer, indexes: [Int]) -> List<Action> {
  indexes.map(index => Action.request(peer, block(0, index)))
}

pub fn actions_at(edit download: Download, time: Int) -> List<Action> {
  download.set_time(time)
  actions(edit download)
}

// These two return the actions that follow.
pub fn offer(edit download: Download, peer: Peer) -> List<Action> {
  download.offered(peer, [0])
  actions(edit download)
}

pub fn supply(edit download: Download, peer: Peer, indexes: [Int]) -> List<Action> {
  deliver(edit download, peer, indexes.map(index => block(0, index)))
  actions(edit download)
}
