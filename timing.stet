// What follows from the time passing.

part of swarm

// Only the peers that have a block to stop counting are looked at. Nobody needs waking, since this
// only shrinks queues.
fn Download.age_speeds(edit self) {
  while @to_age.first() is some((time, peer)) and not speed.is_recent(time, @now) {
    if edit @sources.get(peer) is some(source) { source.meter.age(@now) }
    @to_age.pop_front()
  }
}
