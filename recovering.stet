// Recovers from a peer's setback, which is a pause, a refusal, a timeout or a departure.

part of swarm

// A setback costs a peer the pieces that it was keeping.
fn Download.set_back(edit self, peer: Peer, fails_request: Bool) {
  claim @has_no_new_offers(old self)

  @sources[peer].note_setback(next_stamp(edit @last_stamp), fails_request)
  @lanes.release(peer)
}

// A refused piece still counts as offered, but the peer isn't asked for it until it's willing
// again.
fn Download.suspend_offer(edit self, peer: Peer, piece: Size) {
  claim @has_no_new_offers(old self)

  edit source = @sources[peer]
  if source.offers.remove(piece) {
    source.refused.add(piece)
    @rarity.remove_offers([piece])
    @refile(piece)
  }
}

// Returns false if there's no such request. Otherwise peers are still to be woken.
fn Download.time_out(edit self, peer: Peer, block: Block) -> Bool {
  claim @keeps_blocks_and_adds_no_offers(old self)
  claim @has_same_history(old self) and @has_stopped_request(old self, peer, block)

  if not @end_request(peer, block) { return false }

  // The piece stays started even if it's untouched, so that a better peer takes it over.
  @to_cancel.add((peer, block))
  @sources[peer].is_overdue = true
  @set_back(peer, fails_request: true)
  true
}

// This is a setback even with no requests, or a paused peer could keep a failed piece.
fn Download.end_requests(edit self, peer: Peer) {
  claim @keeps_blocks_and_adds_no_offers(old self)
  claim @has_same_history(old self) and @has_no_new_request_timers(old self)
  claim every block: Block { not @is_asked(peer, block) }

  blocks = @sources[peer].requests.keys()
  @set_back(peer, fails_request: not blocks.is_empty())
  for at, block in blocks {
    invariant @has_no_new_request_timers(old self)
    invariant every other: Block {
      if @is_asked(peer, other) { blocks[at..].has(other) }
    }

    invariant @keeps_blocks_and_adds_no_offers(old self) and @has_same_history(old self)

    spec before = self
    @end_request(peer, block)
    prove @has_same_blocks(before) and @keeps_full_pieces(before)
    spec ended = self
    @unstart_if_untouched(block.piece)
    prove @has_same_blocks(ended) and @keeps_full_pieces(ended)
    proof blocks_carry_over(old self, before, ended)
    proof blocks_carry_over(old self, ended, self)
  }

  @wake_all()
}

// Ends a request that won't be answered. Returns false if there's no such request.
fn Download.end_request(edit self, peer: Peer, block: Block) -> ignorable Bool {
  claim @keeps_blocks_and_adds_no_offers(old self)
  claim @has_same_history(old self) and @has_stopped_request(old self, peer, block)
  claim every other: Block {
    @is_asked(peer, other) == (other != block and (old self).is_asked(peer, other))
  }

  edit source = @sources.get(peer) else return false
  if not source.requests.swap_remove(block) { return false }

  @request_timers.stop((peer, block))
  prove every other: Block {
    @asker_count(other) == (old self).asker_count(other) - Int(other == block)
  }

  prove (old self).copies_of(block) > 0

  // No other block's slot changes.
  prove every other: Block {
    if @layout.has_block(other) and other.piece == block.piece and other != block {
      @layout.index_of(other) != @layout.index_of(block)
    }
  }

  @started[block.piece].unask(block.offset / @layout.block_size)
  prove every other: Block {
    @copies_of(other) == (old self).copies_of(other) - Int(other == block)
  }

  @refile(block.piece)
  true
}
