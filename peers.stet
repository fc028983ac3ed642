// What a download knows about each of its peers.

import bitset { BitSet }
import ./layout { Block }

// The caller's own number for a peer.
pub type Peer = distinct Int

pub type Count = Int where it >= 1

// A peer that's connected.
pub data Source { queue_size: Count, offers: BitSet = BitSet.new(), requests: Set<Block> = Set() }

pub fn Source.has_room(self) -> Bool { @requests.size < @queue_size }

pub fn Source.can_serve(self, piece: Int) -> Bool { @offers.has(piece) }
