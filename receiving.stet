// Decides whether a block is to be stored, and does what follows if it is.

part of swarm

// A block is late if its sender has no open request for it, whether or not it ever had one.
fn Download.takes_late(self, peer: Peer, block: Block) -> Bool {
  claim result == @is_welcome(peer, block)

  piece = Size.of(block.piece) else return false
  attempt = @started.get(piece) else return false
  source = @sources.get(peer) else return false
  if not source.offers.has(piece) and not source.refused.has(piece) { return false }

  index = block.offset / @layout.block_size
  some(:missing(_)) = attempt.slots.get(index) else return false
  if block != @layout.block(piece, index) { return false }

  @is_left_open_to(peer, piece)
}

// A piece has to be left to one peer in the end, or a liar could spoil every try with one block.
// If a hold doesn't settle it, that goes for the gaps between holds too. Liars could fill it there
// before anyone else is asked, and so have it held for the same peer again, forever.
fn Download.is_left_open_to(self, peer: Peer, piece: Size) -> Bool {
  if @holds.holders.get(piece) is some(holder) { return holder == peer }

  attempt = @started[piece]
  not attempt.is_stubborn() or attempt.last_asked == peer
}

fn Download.cancel_duplicates(edit self, block: Block) {
  claim @has_no_new_offers(old self) and @has_same_willingness(old self)
  claim @asker_count(block) == 0 and @has_ended_requests_for(old self, block)
  claim @has_no_new_request_timers(old self)

  for peer, edit source in @sources {
    if source.requests.swap_remove(block) {
      @request_timers.stop((peer, block))
      @to_cancel.add((peer, block))
      line_up(edit @awake, peer, source)
    }
  }
}

fn Download.count_delivery(edit self, peer: Peer) {
  claim @has_no_new_offers(old self) and @has_same_willingness(old self)
  claim every block: Block { @asker_count(block) == (old self).asker_count(block) }
  claim every other: Peer {
    every block: Block { @is_asked(other, block) == (old self).is_asked(other, block) }
  }

  edit source = @sources[peer]
  source.is_overdue = false
  if @options.has_clock and source.meter.add(@now) { @to_age.push_back((@now, peer)) }
  line_up(edit @awake, peer, source)
}

fn Download.store(edit self, peer: Peer, block: Block) {
  proved require @is_missing(block) and @asker_count(block) == 0
  claim @keeps_full_pieces(old self) and @has_same_history(old self)
  claim every piece: Size {
    every index: Size {
      @stored_at(piece, index)
        == if piece == block.piece and index == @layout.index_of(block) {
          :supplied(peer)
        } else {
          (old self).stored_at(piece, index)
        }
    }
  }

  edit attempt = @started[block.piece]
  attempt.supply(block.offset / @layout.block_size, peer)
  if attempt.is_full() { @to_check.add(block.piece) }
  if edit @suppliers is some(suppliers) { suppliers.add(peer, block.piece) }
  @refile(block.piece)
}
