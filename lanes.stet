// Sorts the unfilled pieces by who may be asked for them.
//
// Liars can get every piece of the file reserved for one peer or another. So each peer's are kept
// apart, and nobody else's search has to pass over them.

import ./peers { Peer }
import ./unfilled { Bits, Unfilled, Urgency }

// A peer loses a piece that it only keeps by any setback, unlike one that it holds.
pub type Reservation = kept(Peer) | held(Peer)

pub fn Reservation.peer(self) -> Peer {
  match self {
    :kept(peer) | :held(peer) => peer
  }
}

pub type Lanes {
  open: Unfilled = Unfilled.new(),
  reserved: Map<Reservation, Unfilled> = Map(),
  reservations: Map<Size, Reservation> = Map(),
}

pub fn Lanes.new() -> Lanes { Lanes {} }

// Adds a piece, or changes its urgency or its lane.
pub fn Lanes.put(edit self, piece: Size, urgency: Urgency, reservation: Reservation?) {
  if @reservations.get(piece) != reservation { @remove(piece) }
  if reservation is some(lane) {
    @reservations[piece] = lane
    @reserved.get_or_insert(lane, Unfilled.new()).put(piece, urgency)
  } else {
    @open.put(piece, urgency)
  }
}

pub fn Lanes.remove(edit self, piece: Size) {
  if @reservations.swap_remove(piece) is some(lane) {
    @reserved[lane].remove(piece)
    if @reserved[lane].is_empty() { @reserved.swap_remove(lane) }
  } else {
    @open.remove(piece)
  }
}

// Opens the pieces that a peer has been keeping to everyone.
pub fn Lanes.release(edit self, peer: Peer) {
  kept = @reserved.swap_remove(:kept(peer)) else return
  for (piece, urgency) in kept.entries() {
    @reservations.swap_remove(piece)
    @open.put(piece, urgency)
  }
}

// Returns the most urgent piece that's open or reserved for a peer, as `Unfilled.most_urgent` does.
// Each of the two kinds has its own way of narrowing a row.
pub fn Lanes.most_urgent(
  self,
  peer: Peer,
  narrow_open: pure fn(Size, Bits) -> Bits,
  narrow_own: pure fn(Size, Bits) -> Bits,
  accepts: pure fn(Size) -> Bool,
) -> Size? {
  claim if result is some(piece) { accepts(piece) }

  var best: (Size, Urgency)? = none
  for lane in [Reservation.held(peer), :kept(peer)] {
    if @reserved.get(lane) is some(own) { best = own.most_urgent(best, narrow_own, accepts) }
  }

  (try @open.most_urgent(best, narrow_open, accepts)).0
}
