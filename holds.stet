// Keeps track of which peer holds each of the pieces that are held.

import ./peers { Peer }

// A holder needn't be connected.
pub type Holds {
  pub readonly holders: Map<Size, Peer> = Map(),

  // The one of its pieces that a holder is asked for first, if there is one.
  pub readonly focuses: Map<Peer, Size> = Map(),
}

pub fn Holds.new() -> Holds { Holds {} }

// This is only for a piece that isn't held.
pub fn Holds.add(edit self, piece: Size, holder: Peer) { @holders[piece] = holder }

// A holder keeps its focus until that hold ends, so this does nothing if it already has one.
pub fn Holds.focus_on(edit self, piece: Size) { _ = @focuses.get_or_insert(@holders[piece], piece) }

pub fn Holds.remove(edit self, piece: Size) {
  holder = @holders.swap_remove(piece) else return
  if @focuses.get(holder) == piece { @focuses.swap_remove(holder) }
}
