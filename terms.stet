// The terms that a Download's claims are written in.

part of swarm

// How many of the numbers below a limit are in a set.
pub spec fn count_below(set: BitSet, limit: Int) -> Int {
  claim 0 <= result <= max(limit, 0)
  claim (result == max(limit, 0)) == every n in 0..limit { set.has(n) }
  claim (result == 0) == every n in 0..limit { not set.has(n) }

  if limit <= 0 { 0 } else { count_below(set, limit - 1) + Int(set.has(limit - 1)) }
}

proof fn count_grows(before: BitSet, after: BitSet, added: Size, limit: Int) {
  require not before.has(added), every n: Int { after.has(n) == (before.has(n) or n == added) }
  claim count_below(after, limit) == count_below(before, limit) + Int(added < limit)

  if limit > 0 { count_grows(before, after, added, limit - 1) }
}

// A refusal doesn't undo the offer, but leaving does.
pub spec fn Download.has_offered(self, peer: Peer, piece: Int) -> Bool {
  @sources.get(peer) is some(source) and (source.offers.has(piece) or source.refused.has(piece))
}

// Whether a peer has offered a piece, and hasn't paused or refused it since it was last willing.
pub spec fn Download.is_willing(self, peer: Peer, piece: Int) -> Bool {
  @sources.get(peer) is some(source) and source.offers.has(piece) and not source.is_paused
}

pub spec fn Download.has_same_willingness(self, before: Download) -> Bool {
  every peer: Peer {
    every piece: Int { @is_willing(peer, piece) == before.is_willing(peer, piece) }
  }
}

pub spec fn Download.has_no_new_offers(self, before: Download) -> Bool {
  every peer: Peer {
    every piece: Int {
      if @has_offered(peer, piece) { before.has_offered(peer, piece) }
    }
  }
}

// Whether any new offer is by this peer, and of a piece that `is_offered` is true of.
pub spec fn Download.adds_only_offers_by(
  self,
  before: Download,
  offerer: Peer,
  is_offered: pure fn(Int) -> Bool,
) -> Bool {
  every peer: Peer {
    every piece: Int {
      if @has_offered(peer, piece) {
        before.has_offered(peer, piece) or (peer == offerer and is_offered(piece))
      }
    }
  }
}

pub spec fn Download.has_every_block(self, piece: Size) -> Bool {
  @started.get(piece) is some(attempt) and every slot in attempt.slots { slot is not :missing(_) }
}

// Whether a block is one of a started piece's, and nothing is stored there.
pub spec fn Download.is_missing(self, block: Block) -> Bool {
  @layout.has_block(block)
    and @started.get(block.piece) is some(attempt)
    and attempt.is_missing(@layout.index_of(block))
}

// Whether a block is to be stored even if its sender has no open request for it.
pub spec fn Download.is_welcome(self, peer: Peer, block: Block) -> Bool {
  @has_offered(peer, block.piece)
    and @is_missing(block)
    and if @holder_of(block.piece) is some(holder) {
      holder == peer
    } else {
      @failures_of(block.piece) < 3 or @last_asked_for(block.piece) == peer
    }
}

// Whether a block may be requested, which for an unstarted piece is its first.
spec fn Download.is_wanted(self, piece: Size, index: Size) -> Bool {
  if @started.get(piece) is some(attempt) {
    attempt.is_missing(index)
  } else {
    @rarity.is_unstarted(piece) and index == 0
  }
}

// How many peers a block's slot counts as being asked for it.
pub spec fn Download.copies_of(self, block: Block) -> Int {
  if @layout.has_block(block) and @started.get(block.piece) is some(attempt) {
    attempt.copies_of(@layout.index_of(block))
  } else {
    0
  }
}

pub spec fn Download.asker_count(self, block: Block) -> Int {
  @sources.values().count(source => source.requests.has(block))
}

// Where a block of a started piece came from, or none if it's missing.
spec fn Download.stored_at(self, piece: Size, index: Size) -> Slot? {
  if @started.get(piece) is some(attempt)
      and index < attempt.slots.size
      and attempt.slots[index] is not :missing(_) {
    attempt.slots[index]
  } else {
    none
  }
}

pub spec fn Download.has_block(self, piece: Size, index: Size) -> Bool {
  @stored_at(piece, index) is not none
}

pub spec fn Download.has_same_blocks(self, before: Download) -> Bool {
  every piece: Size {
    every index: Size { @stored_at(piece, index) == before.stored_at(piece, index) }
  }
}

pub spec fn Download.keeps_full_pieces(self, before: Download) -> Bool {
  every piece: Size {
    if before.has_every_block(piece) { @has_every_block(piece) }
  }
}

// This is true of everything that only makes or ends requests.
spec fn Download.keeps_blocks_and_adds_no_offers(self, before: Download) -> Bool {
  @has_same_blocks(before) and @keeps_full_pieces(before) and @has_no_new_offers(before)
}

proof fn blocks_carry_over(first: Download, second: Download, third: Download) {
  require second.has_same_blocks(first), third.has_same_blocks(second)
  require second.keeps_full_pieces(first), third.keeps_full_pieces(second)
  claim third.has_same_blocks(first) and third.keeps_full_pieces(first)
}

pub spec fn Download.keeps_other_full_pieces(self, before: Download, checked: Int) -> Bool {
  every piece: Size {
    if piece != checked and before.has_every_block(piece) { @has_every_block(piece) }
  }
}

pub spec fn Download.has_supplied(self, peer: Peer, piece: Size, index: Size) -> Bool {
  @stored_at(piece, index) == :supplied(peer)
}

pub spec fn Download.has_no_new_suppliers(self, before: Download) -> Bool {
  every peer: Peer {
    every piece: Size {
      every index: Size {
        if @has_supplied(peer, piece, index) { before.has_supplied(peer, piece, index) }
      }
    }
  }
}

pub spec fn Download.has_supplied_all(self, peer: Peer, piece: Size) -> Bool {
  @started.get(piece) is some(attempt)
    and attempt.slots.size > 0
    and every slot in attempt.slots { slot == :supplied(peer) }
}

// Whether a block that a peer sent in a failed try at a piece differs from the verified one.
pub spec fn Download.is_contradicted(self, peer: Peer, piece: Size, verified: [u8]) -> Bool {
  @evidence.get(piece) is some(evidence) and evidence.contradicts(peer, @layout, verified)
}

// Whether a block that a peer sent in a failed try at a piece doesn't have this digest.
spec fn Download.has_sent_other_than(
  self,
  peer: Peer,
  piece: Size,
  index: Size,
  digest: Digest,
) -> Bool {
  @evidence.get(piece) is some(evidence) and evidence.has_other_than(peer, index, digest)
}

// Whether a failed check has put each block of the checked bytes down to its supplier, unless one
// peer supplied them all. Nothing else is added, and nothing is forgotten until its piece passes.
pub spec fn Download.has_fair_evidence(
  self,
  before: Download,
  checked: Size,
  bytes: [u8],
  passed: Bool,
) -> Bool {
  every peer: Peer {
    every piece: Size {
      every index: Size {
        every digest: Digest {
          earlier = before.has_sent_other_than(peer, piece, index, digest)
          now = before.has_supplied(peer, piece, index)
            and not before.has_supplied_all(peer, piece)
            and blame.digest_at(before.layout, bytes, index) != digest

          @has_sent_other_than(peer, piece, index, digest)
            == if piece == checked { not passed and (earlier or now) } else { earlier }
        }
      }
    }
  }
}

pub spec fn Download.knows_no_peers(self) -> Bool {
  @sources.is_empty()
    and @distrusted.is_empty()
    and @to_distrust.is_empty()
    and @evidence.is_empty()
    and @holds.holders.is_empty()
    and every _, attempt in @started {
      attempt.failure_count == 0 and every slot in attempt.slots { slot is not :supplied(_) }
    }
}

pub spec fn Download.holder_of(self, piece: Int) -> Peer? { @holds.holders.get(try Size.of(piece)) }

// How many checks an unfinished piece has failed since the last restart.
pub spec fn Download.failures_of(self, piece: Int) -> Int {
  if Size.of(piece) is some(at) and @started.get(at) is some(attempt) {
    attempt.failure_count
  } else {
    0
  }
}

// How many liars' blocks have been discarded from an unfinished piece since the last restart.
pub spec fn Download.discards_of(self, piece: Int) -> Int {
  if Size.of(piece) is some(at) { @discards.get(at) else 0 } else { 0 }
}

// Whether a piece has failed twice, or lost two liars' blocks.
pub spec fn Download.is_disputed(self, piece: Int) -> Bool {
  @failures_of(piece) >= 2 or @discards_of(piece) >= 2
}

pub spec fn Download.last_asked_for(self, piece: Int) -> Peer? {
  (try @started.get(try Size.of(piece))).last_asked
}

pub spec fn Download.has_same_failures(self, before: Download) -> Bool {
  every piece: Int { @failures_of(piece) == before.failures_of(piece) }
}

pub spec fn Download.keeps_other_failures(self, before: Download, checked: Int) -> Bool {
  every piece: Int {
    piece == checked or @failures_of(piece) == before.failures_of(piece)
  }
}

// Whether each piece has failed as often as before, and each started one was already started, and
// was last asked of the same peer.
pub spec fn Download.has_same_history(self, before: Download) -> Bool {
  @has_same_failures(before) and every piece: Size {
    if @started.has(piece) {
      before.started.has(piece) and @last_asked_for(piece) == before.last_asked_for(piece)
    }
  }
}

// Whether a piece whose check failed is held, if it's now disputed, for the peer that was
// last asked for it.
pub spec fn Download.has_hold_after_failure(self, before: Download, piece: Int) -> Bool {
  @failures_of(piece) == before.failures_of(piece) + 1
    and @holder_of(piece)
      == if @is_disputed(piece) { @if_trusted(before.last_asked_for(piece)) } else { none }
}

// Returns the peer, unless it's distrusted.
pub spec fn Download.if_trusted(self, peer: Peer?) -> Peer? {
  if peer is some(one) and @is_distrusted(one) { none } else { peer }
}

// Whether a peer that's asked for a piece has come to hold it, if it's disputed, and no other
// hold has changed.
pub spec fn Download.has_holds_after(self, before: Download, peer: Peer, asked_for: Int) -> Bool {
  every piece: Int {
    @holder_of(piece)
      == if piece == asked_for and @is_disputed(piece) { peer } else { before.holder_of(piece) }
  }
}

// Whether nobody but this peer holds a piece.
pub spec fn Download.is_free_for(self, peer: Peer, piece: Int) -> Bool {
  (@holder_of(piece) else peer) == peer
}

// Whether every hold but that on one piece is as it was, unless its holder has been distrusted.
pub spec fn Download.keeps_other_holds(self, before: Download, checked: Int) -> Bool {
  every piece: Int {
    piece == checked or @holder_of(piece) == @if_trusted(before.holder_of(piece))
  }
}

// Whether a peer has an open request for a block.
pub spec fn Download.is_asked(self, peer: Peer, block: Block) -> Bool {
  @sources.get(peer) is some(source) and source.requests.has(block)
}

// Whether every request for one block has ended, and the others are as they were.
pub spec fn Download.has_ended_requests_for(self, before: Download, ended: Block) -> Bool {
  every peer: Peer {
    every block: Block {
      @is_asked(peer, block) == (block != ended and before.is_asked(peer, block))
    }
  }
}

// Whether a request is open, and its timeout will have passed by some time.
pub spec fn Download.is_request_due(self, peer: Peer, block: Block, time: Int) -> Bool {
  @request_timers.started_at((peer, block)) is some(start)
    and start + @options.request_timeout <= time
}

// Whether a piece is held, and that hold's timeout will have passed by some time.
pub spec fn Download.is_hold_due(self, piece: Size, time: Int) -> Bool {
  @hold_timers.started_at(piece) is some(start) and start + @options.hold_timeout <= time
}

pub spec fn Download.has_any_due(self, time: Int) -> Bool {
  (any peer: Peer {
    any block: Block { @is_request_due(peer, block, time) }
  }) or any piece: Size { @is_hold_due(piece, time) }
}

// Whether one request's timer has just been started, and no other has changed.
pub spec fn Download.has_timed_request(self, before: Download, peer: Peer, block: Block) -> Bool {
  every request: (Peer, Block) {
    @request_timers.started_at(request)
      == if request == (peer, block) and @options.has_clock {
        @now
      } else {
        before.request_timers.started_at(request)
      }
  }
}

// Whether one request has no timer, and no other's has changed.
spec fn Download.has_stopped_request(self, before: Download, peer: Peer, block: Block) -> Bool {
  every request: (Peer, Block) {
    @request_timers.started_at(request)
      == if request == (peer, block) { none } else { before.request_timers.started_at(request) }
  }
}

// Whether one piece's hold timer, if it has one, has just been started, and no other has been.
pub spec fn Download.has_timed_hold(self, before: Download, timed: Int) -> Bool {
  every piece: Size {
    start = @hold_timers.started_at(piece)
    start is none
      or start == if piece == timed { @now } else { before.hold_timers.started_at(piece) }
  }
}

// Whether the holds that are new have just had their timers started, and no other timer has
// changed.
pub spec fn Download.has_timed_new_holds(self, before: Download) -> Bool {
  every piece: Size {
    start = @hold_timers.started_at(piece)
    start is none or start == (before.hold_timers.started_at(piece) else @now)
  }
}

pub spec fn Download.has_no_new_request_timers(self, before: Download) -> Bool {
  @request_timers.has_none_new(before.request_timers)
}

pub spec fn Download.has_no_new_hold_timers(self, before: Download) -> Bool {
  @hold_timers.has_none_new(before.hold_timers)
}
