// A set of pieces that tie, from which one that a peer offers can be drawn at random.

import bitset { BitSet }
import random
import ./unfilled { Bits, row_of }

// `rows` has the rows of 64 that have any of the pieces, so a draw never looks at the others.
pub type Level { pub readonly pieces: BitSet = BitSet.new(), rows: Set<Size> = Set() }

pub fn Level.new() -> Level { Level {} }

pub fn Level.add(edit self, piece: Size) {
  if bits_in(@pieces, row_of(piece)) == 0 { @rows.add(row_of(piece)) }
  @pieces.add(piece)
}

pub fn Level.remove(edit self, piece: Size) {
  @pieces.remove(piece)
  if bits_in(@pieces, row_of(piece)) != 0 { return }

  // Each peer that offers the whole file moves every piece up, and leaves an empty level behind.
  @rows.swap_remove(row_of(piece))
  if @rows.is_empty() { @rows.shrink_to_fit() }
}

// Returns one of the pieces that's among a peer's offers, if there is one. Each is equally likely.
pub fn Level.draw(self, offers: BitSet, edit rng: random.Rng) -> Size? {
  claim if result is some(piece) { @pieces.has(piece) and offers.has(piece) }

  // If there are many, a guess soon hits one. This gives up before it has cost more than counting.
  for _ in 0..@rows.size / 4 {
    guess = rng.below(@rows.size * 64)
    piece = @rows.key_at(guess / 64) * 64 + guess % 64
    if @pieces.has(piece) and offers.has(piece) { return piece }
  }

  // Each row takes over from those before it, with a chance that goes by its share so far.
  var chosen: Size? = none, total = 0
  for row in @rows {
    both = bits_in(@pieces, row) & bits_in(offers, row)
    if both == 0 { continue }
    total += both.count_ones()
    place = rng.below(total)
    if place < both.count_ones() { chosen = row * 64 + position_of(both, place) }
  }

  chosen
}

// A set has no numbers past its last word.
fn bits_in(set: BitSet, row: Size) -> Bits { set.key().get(row) else 0 }

// Returns where the set bit is that has `place` others below it.
fn position_of(bits: Bits, place: Size) -> Size {
  var rest = bits
  for _ in 0..place { rest &= rest - 1 }
  rest.trailing_zeros()
}
