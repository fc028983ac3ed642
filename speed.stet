// Measures how fast a peer has been delivering.

// Milliseconds since a download was made or resumed.
pub type Time = Int where it >= 0

// Says whether a block that was stored at some time still counts toward a speed.
pub fn is_recent(stored_at: Time, now: Time) -> Bool { now - stored_at < 2000 }

// Blocks that were stored at the same time share an entry, so there are never more than 2,000.
type Batch { time: Time, blocks: Size }

// The speed is the number of recent blocks, as of the last call of `age`.
pub type Meter {
  batches: Deque<Batch> = Deque(),
  pub readonly speed: Size = 0,
  pub readonly top_speed: Size = 0,
}

pub fn Meter.new() -> Meter { Meter {} }

// Counts a block, and returns whether it's the first at this time.
pub fn Meter.add(edit self, now: Time) -> Bool {
  @speed += 1
  @top_speed = max(@top_speed, @speed)
  if edit @batches.last() is some(batch) and batch.time == now {
    batch.blocks += 1
    return false
  }

  @batches.push_back(Batch { time: now, blocks: 1 })
  true
}

// Stops counting the blocks that are no longer recent.
pub fn Meter.age(edit self, now: Time) {
  while @batches.first() is some(batch) and not is_recent(batch.time, now) {
    @speed -= batch.blocks
    @batches.pop_front()
  }
}
