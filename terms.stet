// The terms that a Download's claims are written in.

part of swarm

// A refusal doesn't undo the offer, but leaving does.
pub spec fn Download.has_offered(self, peer: Peer, piece: Int) -> Bool {
  @sources.get(peer) is some(source) and (source.offers.has(piece) or source.refused.has(piece))
}

pub spec fn Download.has_no_new_offers(self, before: Download) -> Bool {
  every peer: Peer {
    every piece: Int {
      if @has_offered(peer, piece) { before.has_offered(peer, piece) }
    }
  }
}
