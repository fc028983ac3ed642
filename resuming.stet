// Takes a download's progress out to be saved, and puts it back.

part of swarm

fn Download.progress(self) -> Progress {
  claim result.fits(@layout) and @has_progress(result)

  var partial = Map<Size, BitSet>()
  for piece, attempt in @started {
    invariant every other, blocks in partial {
      not _rest.has(other) and @started.has(other) and every index: Int {
        blocks.has(index) == (Size.of(index) is some(at) and @has_block(other, at))
      }
    }

    invariant every other: Size {
      every index: Size {
        if @has_block(other, index) { _rest.has(other) or partial.has(other) }
      }
    }

    blocks = attempt.stored()
    if not blocks.is_empty() { partial[piece] = blocks }
  }

  Progress { complete: copy @complete, partial }
}

// This is only for a new download.
fn Download.restore(edit self, progress: Progress) {
  proved require progress.fits(@layout)
  proved require @started.is_empty() and every piece: Int { not @complete.has(piece) }
  claim @has_progress(progress)
  claim if (old self).knows_no_peers() { @knows_no_peers() }

  pieces = progress.complete.list()
  for at, piece in pieces {
    invariant every other: Int {
      @complete.has(other) == any done in pieces[..at] { done == other }
    }

    @rarity.mark_started(piece)
    @mark_complete(piece)
    @missing_blocks -= @layout.blocks_in(piece)
  }

  for piece, blocks in progress.partial {
    invariant every other, _ in @started { not _rest.has(other) }
    invariant every other: Size {
      every index: Size {
        @has_block(other, index) == (progress.has_block(other, index) and not _rest.has(other))
      }
    }

    @restore_piece(piece, blocks)
  }
}

fn Download.restore_piece(edit self, piece: Size, blocks: BitSet) {
  proved require @layout.has_piece(piece) and not @complete.has(piece) and not @started.has(piece)
  claim every other: Size {
    @started.has(other) == ((old @started).has(other) or other == piece)
  }

  claim if (old self).knows_no_peers() { @knows_no_peers() }
  claim every other: Size {
    every index: Size {
      @has_block(other, index)
        == if other == piece {
          index < @layout.blocks_in(piece) and blocks.has(index)
        } else {
          (old self).has_block(other, index)
        }
    }
  }

  @rarity.mark_started(piece)
  @started[piece] = Attempt.resume(@layout.blocks_in(piece), blocks)
  @missing_blocks -= blocks.count()
  @refile(piece)
  if @started[piece].is_full() { @to_check.add(piece) }
}

spec fn Download.has_progress(self, progress: Progress) -> Bool {
  (every piece: Int { @is_complete(piece) == progress.complete.has(piece) }) and every piece: Size {
    every index: Size { @has_block(piece, index) == progress.has_block(piece, index) }
  }
}
