// What a download knows about each of its peers.

import bitset { BitSet }
import ./layout { Block }
import ./rows { Bits }
import ./speed { Meter }

// The caller's own number for a peer.
pub type Peer = distinct Int

pub type Count = Int where it >= 1

// Says which of two events came first. A download never gives out the same one twice.
pub type Stamp = Size

pub fn next_stamp(edit last: Stamp) -> Stamp {
  last += 1
  last
}

// How many requests a peer has at once. One that goes by its speed has a limit.
pub type Queue = fixed(Count) | by_speed(Count)

// A peer that's connected.
pub data Source {
  queue: Queue,
  waiting_since: Stamp,  // This is when it joined, or was last asked for a block.

  // A setback is a pause, a refusal or a timeout. Each fails a request, apart from a pause with
  // none open. Joining counts as both, so that a peer gains nothing by reconnecting.
  last_setback_at: Stamp,
  last_failed_request_at: Stamp,

  offers: BitSet = BitSet.new(),
  refused: BitSet = BitSet.new(),  // These were offered, and have been taken out of `offers`.
  requests: Set<Block> = Set(),
  meter: Meter = Meter.new(),
  is_paused: Bool = false,
  is_overdue: Bool = false,  // It has timed out since the last block that it delivered.
}

pub fn Source.new(queue: Queue, now: Stamp) -> Source {
  Source { queue, waiting_since: now, last_setback_at: now, last_failed_request_at: now }
}

pub fn Source.note_setback(edit self, now: Stamp, fails_request: Bool) {
  @last_setback_at = now
  if fails_request { @last_failed_request_at = now }
}

// A peer that may be dead gets one request at a time, so that it can't hold up much.
pub fn Source.has_room(self) -> Bool {
  not @is_paused and @requests.size < if @is_overdue { 1 } else { @queue_size() }
}

fn Source.queue_size(self) -> Count {
  match @queue {
    :fixed(size) => size
    :by_speed(limit) => min(@meter.speed + 1, limit)
  }
}

// Returns the pieces of one row that it can serve now. A set has no numbers past its last word.
pub fn Source.serves_in(self, row: Size) -> Bits {
  if @is_paused { 0 } else { @offers.key().get(row) else 0 }
}
