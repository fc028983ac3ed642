// Timers that all have the same timeout, so they run out in the order that they were started.

import sorted { SortedMap }
import ./peers { Count }
import ./speed { Time }

// When a timer was started, and then how many had been by then, which breaks ties.
type Start = (Time, Size)

// There's at most one timer for each key.
pub type Timers<K: Key + Copy + Owned> {
  pub readonly timeout: Count,
  starts: Map<K, Start> = Map(),
  in_order: SortedMap<Start, K> = SortedMap.new(),
  start_count: Size = 0,
}

pub fn Timers.new(timeout: Count) -> Timers<K> { Timers { timeout } }

pub fn Timers.is_running(self, key: K) -> Bool { @starts.has(key) }

// Starts a key's timer afresh.
pub fn Timers.start(edit self, key: K, now: Time) {
  @start_count += 1
  start = (now, @start_count)
  if @starts.put(key, start) is some(earlier) { _ = @in_order.remove(earlier) }
  _ = @in_order.put(start, key)
}

pub fn Timers.stop(edit self, key: K) {
  if @starts.swap_remove(key) is some(start) { _ = @in_order.remove(start) }
}

// Returns when the next timer runs out, or none if there's none or that's too large for an Int.
pub fn Timers.deadline(self) -> Int? { (try @in_order.first()).key.0.checked_add(@timeout) }

// Returns the key of the first timer to have run out by some time. It's still to be stopped.
pub fn Timers.first_due(self, now: Time) -> K? {
  first = try @in_order.first()
  if now - first.key.0 >= @timeout { first.value } else { none }
}
