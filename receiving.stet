// Decides which late blocks are stored. A block is late if its sender has no open request for it,
// whether or not it ever had one.

part of swarm

fn Download.takes_late(self, peer: Peer, block: Block) -> Bool {
  claim result == @is_welcome(peer, block)

  piece = Size.of(block.piece) else return false
  attempt = @started.get(piece) else return false
  source = @sources.get(peer) else return false
  if not source.offers.has(piece) and not source.refused.has(piece) { return false }

  index = block.offset / @layout.block_size
  some(:missing(_)) = attempt.slots.get(index) else return false
  if block != @layout.block(piece, index) { return false }

  @is_left_open_to(peer, piece)
}

// A piece has to be left to one peer in the end, or a liar could spoil every try with one block.
// If a hold doesn't settle it, that goes for the gaps between holds too. Liars could fill it there
// before anyone else is asked, and so have it held for the same peer again, forever.
fn Download.is_left_open_to(self, peer: Peer, piece: Size) -> Bool {
  if @holds.holders.get(piece) is some(holder) { return holder == peer }

  attempt = @started[piece]
  not attempt.is_stubborn() or attempt.last_asked == peer
}
