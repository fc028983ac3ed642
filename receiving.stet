// Decides which late blocks are stored. A block is late if its sender has no open request for it,
// whether or not it ever had one.

part of swarm

fn Download.takes_late(self, peer: Peer, block: Block) -> Bool {
  piece = Size.of(block.piece) else return false
  attempt = @started.get(piece) else return false
  source = @sources.get(peer) else return false
  if not source.offers.has(piece) and not source.refused.has(piece) { return false }

  index = block.offset / @layout.block_size
  attempt.slots.get(index) is some(:missing(_)) and block == @layout.block(piece, index)
}
