// The blocks of a piece that has been started, and hasn't passed its check yet.

import bitset { BitSet }
import ./peers { Peer, Stamp }

// A block that's missing counts the peers that are being asked for it. One that's resumed was
// stored in an earlier run, so nobody answers for it.
pub type Slot = missing(Size) | supplied(Peer) | resumed

pub type Attempt {
  pub readonly slots: List<Slot>,
  pub readonly missing_count: Size,
  pub readonly failure_count: Size = 0,

  // The peer that was last asked for one of the blocks, and when.
  pub readonly last_asked: Peer? = none,
  pub readonly last_asked_at: Stamp = 0,

  // The missing blocks that nobody is being asked for, and the first of them.
  unasked: BitSet,
  pub readonly first_unasked: Size?,
}
  claim every index: Int {
    @unasked.has(index) == (@slots.get(index) is some(:missing(0)))
  }
  claim @first_unasked == @unasked.first_from(0)
  claim @missing_count == @slots.count(slot => slot is :missing(_))

pub fn Attempt.new(block_count: Size) -> Attempt {
  claim result.slots.size == block_count and every slot in result.slots { slot == :missing(0) }

  unasked = BitSet.new().complement(block_count)
  Attempt {
    slots: List.filled(block_count, Slot.missing(0)),
    missing_count: block_count,
    unasked,
    first_unasked: unasked.first_from(0),
  }
}

pub fn Attempt.resume(block_count: Size, stored: BitSet) -> Attempt {
  claim result.slots.size == block_count
  claim result.failure_count == 0 and every slot in result.slots { slot is not :supplied(_) }
  claim every index, slot in result.slots { (slot is not :missing(_)) == stored.has(index) }

  var attempt = Attempt.new(block_count)
  for index in 0..block_count {
    if stored.has(index) { attempt.set(index, :resumed) }
  }

  attempt
}

// Returns the blocks that have arrived.
pub fn Attempt.stored(self) -> BitSet {
  claim every index: Int {
    result.has(index) == (0 <= index < @slots.size and not @is_missing(index))
  }

  var stored = BitSet.new()
  for index, slot in @slots {
    if slot is not :missing(_) { stored.add(index) }
  }

  stored
}

pub fn Attempt.is_full(self) -> Bool { @missing_count == 0 }

pub fn Attempt.has_failed(self) -> Bool { @failure_count > 0 }

// A hold usually settles a piece, so the strictest rules are kept for one that has failed again.
pub fn Attempt.is_stubborn(self) -> Bool { @failure_count >= 3 }

// Returns true if no block has arrived or is on its way.
pub fn Attempt.is_untouched(self) -> Bool { @slots.all(slot => slot is :missing(0)) }

pub fn Attempt.ask(edit self, index: Size, peer: Peer, now: Stamp) {
  proved require @is_missing(index)

  @set(index, :missing(@asked_count(index) + 1))
  @last_asked = peer
  @last_asked_at = now
}

pub fn Attempt.unask(edit self, index: Size) {
  proved require @copies_of(index) > 0

  @set(index, :missing(@asked_count(index) - 1))
}

pub fn Attempt.supply(edit self, index: Size, peer: Peer) {
  proved require @is_missing(index)

  @set(index, :supplied(peer))
}

// Forgets the blocks that a peer supplied, and returns how many there were.
pub fn Attempt.discard_from(edit self, peer: Peer) -> Size {
  claim @slots.size == old @slots.size
  claim every index, slot in old @slots {
    @slots[index] == if slot == :supplied(peer) { :missing(0) } else { slot }
  }

  before = @missing_count
  for index in 0..@slots.size {
    if @slots[index] == :supplied(peer) { @set(index, :missing(0)) }
  }

  @missing_count - before
}

// Forgets every block after a failed check, so that the piece is fetched again.
pub fn Attempt.retry(edit self) {
  claim @slots.size == old @slots.size and every slot in @slots { slot == :missing(0) }

  @failure_count += 1
  for index in 0..@slots.size { @set(index, :missing(0)) }
}

pub fn Attempt.asked_count(self, index: Size) -> Size {
  proved require @is_missing(index)

  :missing(count) = @slots[index] else panic("only a missing block is requested")
  count
}

fn Attempt.set(edit self, index: Size, slot: Slot) {
  @missing_count += Int(slot is :missing(_)) - Int(@slots[index] is :missing(_))
  @slots[index] = slot
  if slot is :missing(0) {
    @unasked.add(index)
    @first_unasked = min(index, @first_unasked else index)
  } else {
    @unasked.remove(index)
    if @first_unasked == index { @first_unasked = @unasked.first_from(index) }
  }
}

pub spec fn Attempt.is_missing(self, index: Int) -> Bool { @slots.get(index) is some(:missing(_)) }

pub spec fn Attempt.copies_of(self, index: Int) -> Int {
  if @slots.get(index) is some(:missing(copies)) { copies } else { 0 }
}
