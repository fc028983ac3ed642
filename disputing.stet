// Decides which pieces are disputed, and begins and ends their holds.
//
// A piece that fails with several suppliers exposes nobody, and peers that keep having setbacks can
// share it forever. So from its second failure it's held for one peer, whatever setbacks that has.
// Only a timer, the clock's or the caller's, can tell that a holder isn't coming back.
//
// A piece is also held once it has lost two liars' blocks. One new liar after another could get in
// ahead of an honest peer, with a duplicate or a late block, and then be exposed over another
// piece. This one would never fill, so it would never fail.
//
// The clock also ends the hold of a peer that's only busy with another piece. Liars could then keep
// spoiling two pieces by turns, each while an honest peer works on the other. So a holder can have
// a focus, which is one held piece that it's asked for before any other. If that piece fails, the
// same peer holds it again, has the same focus, and this time supplies all of it.

part of swarm

// Once isn't enough, so that an ordinary bad piece or liar never makes anyone wait for a timer.
fn Download.is_in_dispute(self, piece: Size) -> Bool {
  claim result == @is_disputed(piece)

  @started[piece].failure_count >= 2 or (@discards.get(piece) else 0) >= 2
}

// A failure or a request calls this, so that a piece is held for the peer that was last asked.
fn Download.hold_if_due(edit self, piece: Size) {
  claim @has_timed_new_holds(old self)
  claim every other: Int {
    before = (old self).holder_of(other)
    is_due = other == piece and before is none and @is_disputed(piece)
    @holder_of(other) == if is_due { @if_trusted(@last_asked_for(piece)) } else { before }
  }

  if not @is_in_dispute(piece) or @holds.holders.has(piece) { return }

  peer = @started[piece].last_asked else return  // Late blocks alone can fill a resumed piece.
  if @distrusted.has(peer) { return }

  @holds.add(piece, peer)
  @to_announce.add(piece)
  if @options.has_clock {
    @hold_timers.start(piece, @now)
    if @started[piece].is_stubborn() { @holds.focus_on(piece) }
  }

  @refile(piece)
}

fn Download.end_hold(edit self, piece: Size) {
  holder = @holds.holders.get(piece) else return
  @lanes.remove(piece, :held(holder))
  @holds.remove(piece)
  @hold_timers.stop(piece)
  @to_announce.swap_remove(piece)
  @refile(piece)
}

fn Download.end_holds_of(edit self, peer: Peer) {
  claim @has_no_new_hold_timers(old self)
  claim every piece: Int {
    before = (old self).holder_of(piece)
    @holder_of(piece) == if before == peer { none } else { before }
  }

  holders = @holds.holders
  for piece, holder in holders {
    invariant @has_no_new_hold_timers(old self)
    invariant every other: Size {
      before = (old self).holder_of(other)
      @holder_of(other) == if before == peer and not _rest.has(other) { none } else { before }
    }

    if holder == peer { @end_hold(piece) }
  }
}
