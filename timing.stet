// What follows from the time passing.

part of swarm

// Peers are only woken once, since every queue may run out at the same time.
fn Download.time_out_requests(edit self, now: Time) {
  if @request_timers.first_due(now) is none { return }

  while @request_timers.first_due(now) is some((peer, block)) {
    if not @time_out(peer, block) { panic("only an open request has a timer") }
  }

  @wake_all()
}

fn Download.give_up_on_holders(edit self, now: Time) {
  if @hold_timers.first_due(now) is none { return }

  while @hold_timers.first_due(now) is some(piece) { @end_hold(piece) }
  @wake_all()
}

// Only the peers that have a block to stop counting are looked at. Nobody needs waking, since this
// only shrinks queues.
fn Download.age_speeds(edit self) {
  while @to_age.first() is some((time, peer)) and not speed.is_recent(time, @now) {
    if edit @sources.get(peer) is some(source) { source.meter.age(@now) }
    @to_age.pop_front()
  }
}
