// Keeps each piece where a search will find it: in `rarity` until it's started, and then in `lanes`
// while it's unfilled.

part of swarm

fn Download.start(edit self, piece: Size) {
  proved require @rarity.is_unstarted(piece)
  claim @started.get(piece) is some(attempt) and attempt.is_missing(0)
  claim @has_same_blocks(old self) and @keeps_full_pieces(old self) and @has_same_failures(old self)

  @rarity.mark_started(piece)
  @started[piece] = Attempt.new(@layout.blocks_in(piece))
}

// A piece with nothing to show isn't partial, and shouldn't come before rarer ones. But one that
// has failed keeps its place, since a liar goes unnoticed until it passes, and so does one that's
// held.
fn Download.unstart_if_untouched(edit self, piece: Size) {
  claim @has_same_blocks(old self) and @keeps_full_pieces(old self) and @has_same_history(old self)

  if @started[piece].has_failed() or @holds.holders.has(piece) { return }
  if not @started[piece].is_untouched() { return }

  @started.swap_remove(piece)
  @lanes.remove(piece, reservation: none)
  offered_by =
    @sources.filter_map((peer, source) => if source.offers.has(piece) { peer } else { none })
  @rarity.mark_unstarted(piece, offered_by)
}

// Brings `lanes` up to date after a piece's blocks, offers or reservation have changed. The
// rarest piece is the most urgent, and then the one that's closest to being finished.
fn Download.refile(edit self, piece: Size) {
  attempt = @started.get(piece) else return
  offer_count = @rarity.offer_count(piece)
  reservation = @reservation_of(piece)
  if attempt.first_unasked is none or offer_count == 0 {
    @lanes.remove(piece, reservation)
  } else {
    @lanes.put(piece, (offer_count, attempt.missing_count), reservation)
  }
}
