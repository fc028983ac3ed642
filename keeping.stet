// Decides who keeps a piece that has failed once.
//
// It's fetched again from one peer, its keeper, so that it either passes or exposes that peer.
// `lanes` is the only record of who that is. The first keeper is chosen at the failure, and any
// peer that's asked for the piece after that takes over. A keeper loses its pieces by any setback,
// however soon it's willing again, and it loses one that's checked or becomes disputed.

part of swarm

fn Download.needs_keeper(self, piece: Size) -> Bool {
  @started[piece].has_failed() and not @is_in_dispute(piece)
}

// Returns who alone may be asked for a piece. A keeper that's overdue may be dead, so it doesn't
// count until it delivers.
fn Download.reservation_of(self, piece: Size) -> Reservation? {
  if @holds.holders.get(piece) is some(holder) { return :held(holder) }

  keeper = try @lanes.keeper_of(piece)
  if @sources[keeper].is_overdue { none } else { :kept(keeper) }
}

// One slow peer could take minutes over a whole piece, so if speeds are known, the fastest gets it.
fn Download.first_keeper(self, piece: Size) -> Peer? {
  if not @needs_keeper(piece) { return none }
  if @options.has_clock { @fastest_for(piece) } else { @last_asked_unless_set_back(piece) }
}

// Of the peers that can serve a piece and aren't overdue, returns the one with the highest top
// speed, and on a tie the one that has waited longest. Their present speeds would mislead, since a
// fast peer sits idle while it waits for a slow one's last block.
fn Download.fastest_for(self, piece: Size) -> Peer? {
  able = @sources.keys().filter(peer => {
    source = @sources[peer]
    source.offers.has(piece) and not source.is_paused and not source.is_overdue
  })

  able.min_by(peer => (-@sources[peer].meter.top_speed, @sources[peer].waiting_since))
}

// Returns the peer that was last asked for a piece, unless it has left or had a setback since.
fn Download.last_asked_unless_set_back(self, piece: Size) -> Peer? {
  attempt = @started[piece]
  peer = try attempt.last_asked
  source = try @sources.get(peer)
  if source.last_setback_at < attempt.last_asked_at { peer } else { none }
}
