// Timers that all have the same timeout, so they run out in the order that they were started.

import sorted { SortedMap }
import ./peers { Count }
import ./speed { Time }

// When a timer was started, and then how many had been by then, which breaks ties.
type Start = (Time, Size)

// There's at most one timer for each key.
pub type Timers<K: Key + Copy + Owned> {
  pub readonly timeout: Count,
  starts: Map<K, Start> = Map(),
  in_order: SortedMap<Start, K> = SortedMap.new(),
  start_count: Size = 0,
}
  claim @in_order.is_valid()
  claim every key, start in @starts { @in_order.get(start) == key and start.1 <= @start_count }
  claim every entry in @in_order.entries() { @starts.get(entry.value) == entry.key }

pub fn Timers.new(timeout: Count) -> Timers<K> { Timers { timeout } }

pub fn Timers.is_running(self, key: K) -> Bool { @starts.has(key) }

// Starts a key's timer afresh.
pub fn Timers.start(edit self, key: K, now: Time) {
  claim every other: K {
    @started_at(other) == if other == key { now } else { (old self).started_at(other) }
  }

  @start_count += 1
  start = (now, @start_count)
  if @starts.put(key, start) is some(earlier) { _ = @in_order.remove(earlier) }
  _ = @in_order.put(start, key)
}

pub fn Timers.stop(edit self, key: K) {
  claim every other: K {
    @started_at(other) == if other == key { none } else { (old self).started_at(other) }
  }

  if @starts.swap_remove(key) is some(start) { _ = @in_order.remove(start) }
}

// Returns when the next timer runs out, or none if there's none or that's too large for an Int.
pub fn Timers.deadline(self) -> Int? {
  claim every now: Time { (result is some(time) and time <= now) == @has_any_due(now) }

  (try @in_order.first()).key.0.checked_add(@timeout)
}

// Returns the key of the first timer to have run out by some time. It's still to be stopped.
pub fn Timers.first_due(self, now: Time) -> K? {
  claim if result is some(key) { @is_due(key, now) } else { not @has_any_due(now) }

  first = try @in_order.first()
  if now - first.key.0 >= @timeout { first.value } else { none }
}

pub spec fn Timers.started_at(self, key: K) -> Time? { (try @starts.get(key)).0 }

pub spec fn Timers.is_due(self, key: K, now: Int) -> Bool {
  @started_at(key) is some(time) and time + @timeout <= now
}

pub spec fn Timers.has_any_due(self, now: Int) -> Bool {
  any key: K { @is_due(key, now) }
}

// Whether no timer has been started, though some may have been stopped.
pub spec fn Timers.has_none_new(self, before: Timers<K>) -> Bool {
  every key: K {
    @started_at(key) is none or @started_at(key) == before.started_at(key)
  }
}

// Whether the timers are as they were, apart from some that were due and have been stopped.
pub spec fn Timers.has_stopped_only_due(self, before: Timers<K>, now: Int) -> Bool {
  every key: K {
    @started_at(key) == before.started_at(key)
      or (@started_at(key) is none and before.is_due(key, now))
  }
}
