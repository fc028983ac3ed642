// Records who keeps each piece, and sorts the unfilled pieces by who may be asked for them. A piece
// is unfilled if it's started, and has a missing block that nobody is being asked for.
//
// Liars can get every piece of the file reserved for one peer or another. So each peer's are kept
// apart, and nobody else's search has to pass over them.

import ./peers { Peer }
import ./rows { Bits }
import ./unfilled { Unfilled, Urgency }

// A peer loses a piece that it only keeps by any setback, unlike one that it holds.
pub type Reservation = kept(Peer) | held(Peer)

pub fn Reservation.peer(self) -> Peer {
  match self {
    :kept(peer) | :held(peer) => peer
  }
}

// An unfilled piece is in the open lane, or else in the lane of its reservation.
pub type Lanes {
  open: Unfilled = Unfilled.new(),
  reserved: Map<Reservation, Unfilled> = Map(),

  // Each piece's keeper and each keeper's pieces, whether or not those are unfilled.
  keepers: Map<Size, Peer> = Map(),
  kept_by: Map<Peer, Set<Size>> = Map(),
}

pub fn Lanes.new() -> Lanes { Lanes {} }

pub fn Lanes.keeper_of(self, piece: Size) -> Peer? { @keepers.get(piece) }

// A piece that changes hands leaves its old keeper's lane, so `put` it again after these two.
pub fn Lanes.set_keeper(edit self, piece: Size, peer: Peer) {
  if @keepers.get(piece) == peer { return }

  @drop_keeper(piece)
  @keepers[piece] = peer
  @kept_by.get_or_insert(peer, Set()).add(piece)
}

pub fn Lanes.drop_keeper(edit self, piece: Size) {
  keeper = @keepers.swap_remove(piece) else return
  edit pieces = @kept_by[keeper]
  pieces.swap_remove(piece)
  if pieces.is_empty() { @kept_by.swap_remove(keeper) }
  @leave_lane(piece, :kept(keeper))
}

// Opens the pieces that a peer has been keeping to everyone.
pub fn Lanes.release(edit self, peer: Peer) {
  pieces = @kept_by.swap_remove(peer) else return
  for piece in pieces { @keepers.swap_remove(piece) }

  lane = @reserved.swap_remove(:kept(peer)) else return
  for (piece, urgency) in lane.entries() { @open.put(piece, urgency) }
}

// Adds a piece, changes its urgency, or moves it out of the open lane.
pub fn Lanes.put(edit self, piece: Size, urgency: Urgency, reservation: Reservation?) {
  if reservation is some(lane) {
    @open.remove(piece)
    @reserved.get_or_insert(lane, Unfilled.new()).put(piece, urgency)
  } else {
    @open.put(piece, urgency)
  }
}

// Takes a piece out of the search. Any keeper still keeps it.
pub fn Lanes.remove(edit self, piece: Size, reservation: Reservation?) {
  @open.remove(piece)
  if reservation is some(lane) { @leave_lane(piece, lane) }
}

fn Lanes.leave_lane(edit self, piece: Size, reservation: Reservation) {
  edit lane = @reserved.get(reservation) else return
  lane.remove(piece)
  if lane.is_empty() { @reserved.swap_remove(reservation) }
}

// Returns the most urgent piece that's open or reserved for a peer, as `Unfilled.most_urgent` does.
// `narrow` is also told whether the row is from one of the peer's own lanes, which win ties.
pub fn Lanes.most_urgent(
  self,
  peer: Peer,
  narrow: pure fn(Bool, Size, Bits) -> Bits,
  accepts: pure fn(Size) -> Bool,
) -> Size? {
  claim if result is some(piece) { accepts(piece) }

  var best: (Size, Urgency)? = none
  for lane in [Reservation.held(peer), :kept(peer)] {
    own = @reserved.get(lane) else continue
    best = own.most_urgent(best, (row, pieces) => narrow(true, row, pieces), accepts)
  }

  (try @open.most_urgent(best, (row, pieces) => narrow(false, row, pieces), accepts)).0
}
