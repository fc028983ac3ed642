// Keeps track of which peer holds each of the pieces that are held.
//
// There are usually few, but liars can get every piece of the file held. So they're also kept in
// rows of 64, which lets a search pass over a whole row at once.

import bitset { BitSet }
import ./peers { Peer }
import ./unfilled { Bits, bit_of, row_of }

// A holder needn't be connected.
pub type Holds {
  pub readonly holders: Map<Size, Peer> = Map(),
  held: BitSet = BitSet.new(),
  by_holder_and_row: Map<(Peer, Size), Bits> = Map(),

  // The one of its pieces that a holder is asked for first, if there is one.
  pub readonly focuses: Map<Peer, Size> = Map(),
}

pub fn Holds.new() -> Holds { Holds {} }

// This is only for a piece that isn't held.
pub fn Holds.add(edit self, piece: Size, holder: Peer) {
  @holders[piece] = holder
  @held.add(piece)
  @by_holder_and_row.get_or_insert((holder, row_of(piece)), 0) |= bit_of(piece)
}

// A holder keeps its focus until that hold ends, so this does nothing if it already has one.
pub fn Holds.focus_on(edit self, piece: Size) { _ = @focuses.get_or_insert(@holders[piece], piece) }

pub fn Holds.remove(edit self, piece: Size) {
  holder = @holders.swap_remove(piece) else return
  @held.remove(piece)
  if @focuses.get(holder) == piece { @focuses.swap_remove(holder) }

  key = (holder, row_of(piece))
  @by_holder_and_row[key] &= ~bit_of(piece)
  if @by_holder_and_row[key] == 0 { @by_holder_and_row.swap_remove(key) }
}

// Of some pieces in one row, returns those that nobody holds, and those that this peer does.
pub fn Holds.free_and_own(self, peer: Peer, row: Size, pieces: Bits) -> (Bits, Bits) {
  held = pieces & (@held.key().get(row) else 0)
  if held == 0 { return (pieces, 0) }

  (pieces & ~held, held & (@by_holder_and_row.get((peer, row)) else 0))
}
