// Ends the requests and holds whose time is up, and takes old blocks off the peers' speeds.

part of swarm

// Peers are only woken once, since every queue may run out at the same time.
fn Download.time_out_requests(edit self, now: Time) {
  claim @keeps_blocks_and_adds_no_offers(old self)
  claim @has_same_failures(old self)
  claim @request_timers.has_stopped_only_due(old @request_timers, now)
  claim not @request_timers.has_any_due(now)

  if @request_timers.first_due(now) is none { return }

  while @request_timers.first_due(now) is some((peer, block)) {
    invariant @request_timers.has_stopped_only_due(old @request_timers, now)

    if not @time_out(peer, block) { panic("only an open request has a timer") }
  }

  @wake_all()
}

fn Download.give_up_on_holders(edit self, now: Time) {
  claim @hold_timers.has_stopped_only_due(old @hold_timers, now)
  claim not @hold_timers.has_any_due(now)
  claim every piece: Size {
    @holder_of(piece) is none or @holder_of(piece) == (old self).holder_of(piece)
  }

  if @hold_timers.first_due(now) is none { return }

  while @hold_timers.first_due(now) is some(piece) {
    invariant @hold_timers.has_stopped_only_due(old @hold_timers, now)
    invariant every other: Size {
      @holder_of(other) is none or @holder_of(other) == (old self).holder_of(other)
    }

    @end_hold(piece)
  }

  @wake_all()
}

// Only the peers that have a block to stop counting are looked at. Nobody needs waking, since this
// only shrinks queues.
fn Download.age_speeds(edit self) {
  claim @has_no_new_offers(old self)

  while @to_age.first() is some((time, peer)) and not speed.is_recent(time, @now) {
    if edit @sources.get(peer) is some(source) { source.meter.age(@now) }
    @to_age.pop_front()
  }
}
