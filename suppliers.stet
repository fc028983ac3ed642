// Keeps track of the started pieces that each peer has a block in.

import ./attempts { Attempt, Slot }
import ./peers { Peer }

pub type Suppliers { pieces: Map<Peer, Set<Size>> = Map() }

pub fn Suppliers.of(started: Map<Size, Attempt>) -> Suppliers {
  var suppliers = Suppliers {}
  for piece, attempt in started {
    for slot in attempt.slots {
      if slot is :supplied(peer) { suppliers.add(peer, piece) }
    }
  }

  suppliers
}

pub fn Suppliers.add(edit self, peer: Peer, piece: Size) {
  @pieces.get_or_insert(peer, Set()).add(piece)
}

pub fn Suppliers.remove_piece(edit self, piece: Size, slots: [Slot]) {
  for slot in slots {
    :supplied(peer) = slot else continue
    edit pieces = @pieces.get(peer) else continue
    pieces.swap_remove(piece)
    if pieces.is_empty() { @pieces.swap_remove(peer) }
  }
}

// Returns the pieces that the peer had a block in.
pub fn Suppliers.remove_peer(edit self, peer: Peer) -> Set<Size> {
  @pieces.swap_remove(peer) else Set()
}
