// What follows from a piece's check.

part of swarm

fn Download.accept(edit self, piece: Size, bytes: [u8]) {
  claim @has_no_new_offers(old self)
  claim every other: Int {
    @is_complete(other) == ((old self).is_complete(other) or other == piece)
  }

  @started.swap_remove(piece)
  @complete.add(piece)
  @complete_count += 1

  exhibits = @evidence.swap_remove(piece) else return
  for peer in blame.contradicted(exhibits, bytes) {
    invariant @has_no_new_offers(old self)

    @distrust(peer)
  }
}

fn Download.reject(edit self, piece: Size, bytes: [u8]) {
  slots = @started[piece].slots
  if blame.sole_supplier(slots) is some(peer) {
    @distrust(peer)
  } else {
    @evidence.get_or_insert(piece, []).append(blame.exhibits_of(@layout, piece, slots, bytes))
  }

  @started[piece].retry()
  @missing_blocks += @layout.blocks_in(piece)
  @refile(piece)
  @wake_all()
}

fn Download.distrust(edit self, peer: Peer) {
  claim @has_no_new_offers(old self)

  if not @distrusted.add(peer) { return }

  @to_distrust.add(peer)
  if @sources.get(peer) is some(source) {
    for block in source.requests { @to_cancel.add((peer, block)) }
  }

  @remove_source(peer)
  @discard_blocks_from(peer)
}

// A liar's other blocks would probably spoil their pieces too. A full piece is left alone, since
// the caller may be checking it.
fn Download.discard_blocks_from(edit self, peer: Peer) {
  for piece in @started.keys() {
    if @started[piece].is_full() { continue }
    discarded = @started[piece].discard_from(peer)
    if discarded == 0 { continue }

    @missing_blocks += discarded
    @refile(piece)
    @unstart_if_untouched(piece)
  }

  @wake_all()
}
