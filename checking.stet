// What follows from a piece's check.

part of swarm

fn Download.accept(edit self, piece: Size, bytes: [u8]) {
  proved require @has_every_block(piece) and not @to_check.has(piece)
  proved require @holder_of(piece) is none
  claim @keeps_other_full_pieces(old self, piece)
  claim @has_no_new_offers(old self) and @has_no_new_suppliers(old self)
  claim every other: Int {
    @is_complete(other) == ((old self).is_complete(other) or other == piece)
  }

  claim @holder_of(piece) is none
  claim @keeps_other_holds(old self, piece) and @keeps_other_failures(old self, piece)
  claim @has_no_new_request_timers(old self) and @has_no_new_hold_timers(old self)
  claim @has_fair_evidence(old self, piece, bytes, passed: true)
  claim every peer: Peer {
    @is_distrusted(peer)
      == ((old self).is_distrusted(peer) or (old self).is_contradicted(peer, piece, bytes))
  }

  @forget_suppliers(piece)
  @started.swap_remove(piece)
  @discards.swap_remove(piece)
  @mark_complete(piece)

  evidence = @evidence.swap_remove(piece) else return
  liars = evidence.contradicted(@layout, bytes)
  for at, peer in liars {
    invariant @has_no_new_offers(old self) and @has_no_new_suppliers(old self)
    invariant @keeps_other_full_pieces(old self, piece) and @holder_of(piece) is none
    invariant @keeps_other_holds(old self, piece) and @keeps_other_failures(old self, piece)
    invariant @has_no_new_request_timers(old self) and @has_no_new_hold_timers(old self)
    invariant every other: Peer {
      @distrusted.has(other) == ((old @distrusted).has(other) or liars[..at].has(other))
    }

    @distrust(peer)
  }
}

fn Download.mark_complete(edit self, piece: Size) {
  proved require @layout.has_piece(piece) and not @complete.has(piece)
  proved require not @started.has(piece) and not @rarity.is_unstarted(piece)

  @complete.add(piece)
  @complete_count += 1
  proof count_grows(old @complete, @complete, piece, @layout.piece_count())
}

fn Download.reject(edit self, piece: Size, bytes: [u8]) {
  proved require @has_every_block(piece) and not @to_check.has(piece)
  proved require @holder_of(piece) is none
  claim @has_hold_after_failure(old self, piece)
  claim @keeps_other_holds(old self, piece) and @keeps_other_failures(old self, piece)
  claim @keeps_other_full_pieces(old self, piece)
  claim @has_no_new_offers(old self) and @has_no_new_suppliers(old self)
  claim @has_no_new_request_timers(old self) and @has_timed_hold(old self, piece)
  claim @has_fair_evidence(old self, piece, bytes, passed: false)
  claim every index: Size { not @has_block(piece, index) }
  claim every peer: Peer {
    @is_distrusted(peer)
      == ((old self).is_distrusted(peer) or (old self).has_supplied_all(peer, piece))
  }

  slots = @started[piece].slots
  if blame.sole_supplier(slots) is some(peer) {
    @distrust(peer)
  } else {
    @evidence.get_or_insert(piece, Evidence.new()).add(@layout, slots, bytes)
  }

  prove every other: Int {
    @holder_of(other) == @if_trusted((old self).holder_of(other))
  }

  prove @has_no_new_suppliers(old self) and @has_no_new_hold_timers(old self)
  prove @has_fair_evidence(old self, piece, bytes, passed: false)

  @fetch_again(piece)
  prove @has_no_new_suppliers(old self)
  @hold_if_due(piece)
}

fn Download.fetch_again(edit self, piece: Size) {
  proved require @has_every_block(piece) and not @to_check.has(piece)
  claim @keeps_other_full_pieces(old self, piece)
  claim @has_no_new_suppliers(old self)
  claim every index: Size { not @has_block(piece, index) }
  claim @failures_of(piece) == (old self).failures_of(piece) + 1
  claim @last_asked_for(piece) == (old self).last_asked_for(piece)
  claim @keeps_other_failures(old self, piece)

  @forget_suppliers(piece)
  @started[piece].retry()
  @missing_blocks += @layout.blocks_in(piece)
  if @first_keeper(piece) is some(keeper) { @lanes.set_keeper(piece, keeper) }
  @refile(piece)
  @wake_all()
}

fn Download.forget_suppliers(edit self, piece: Size) {
  if edit @suppliers is some(suppliers) { suppliers.remove_piece(piece, @started[piece].slots) }
}

fn Download.distrust(edit self, peer: Peer) {
  claim @keeps_full_pieces(old self) and @has_same_history(old self)
  claim @has_no_new_offers(old self) and @has_no_new_suppliers(old self)
  claim @has_no_new_request_timers(old self) and @has_no_new_hold_timers(old self)
  claim every piece: Int {
    @holder_of(piece) == @if_trusted((old self).holder_of(piece))
  }

  claim every other: Peer {
    @distrusted.has(other) == ((old @distrusted).has(other) or other == peer)
  }

  if @distrusted.has(peer) { return }

  if @sources.get(peer) is some(source) {
    for block in source.requests { @to_cancel.add((peer, block)) }
  }

  @end_holds_of(peer)
  @remove_source(peer)
  @distrusted.add(peer)
  @to_distrust.add(peer)
  @discard_blocks_from(peer)
}

// A liar's other blocks would probably spoil their pieces too. A full piece is left alone, since
// the caller may be checking it.
fn Download.discard_blocks_from(edit self, peer: Peer) {
  claim @has_no_new_suppliers(old self)
    and @keeps_full_pieces(old self)
    and @has_same_history(old self)

  var suppliers = @suppliers.take() else Suppliers.of(@started)
  pieces = suppliers.remove_peer(peer)
  @suppliers = suppliers
  for piece in pieces {
    invariant @has_no_new_suppliers(old self)
      and @keeps_full_pieces(old self)
      and @has_same_history(old self)

    if not @started[piece].is_full() { @discard_in_piece(peer, piece) }
  }

  @wake_all()
}

fn Download.discard_in_piece(edit self, peer: Peer, piece: Size) {
  proved require not @has_every_block(piece)
  claim @has_no_new_suppliers(old self)
    and @keeps_full_pieces(old self)
    and @has_same_history(old self)

  discarded = @started[piece].discard_from(peer)
  if discarded == 0 { return }

  @missing_blocks += discarded
  @discards.get_or_insert(piece, 0) += 1
  if @is_in_dispute(piece) { @lanes.drop_keeper(piece) }
  @refile(piece)
  @unstart_if_untouched(piece)
}
