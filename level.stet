// A set of pieces that tie, from which one that a peer offers can be drawn at random.

import bitset { BitSet }
import random
import ./rows { Bits, bit_of, piece_at, row_of }

pub type Level {
  // The pieces in each row of 64. There are none past the last word.
  words: List<Bits> = [],

  // A draw only looks at these rows. They include all that have a piece, and some that had one.
  rows: List<Size> = [],
  listed: BitSet = BitSet.new(),
}

pub fn Level.new() -> Level { Level {} }

pub spec fn Level.has(self, piece: Size) -> Bool { has_piece(@words, piece) }

pub fn Level.add(edit self, piece: Size) {
  claim every other: Size { @has(other) == ((old self).has(other) or other == piece) }

  row = row_of(piece)
  if @listed.add(row) { @rows.push(row) }
  @words.grow_to(row + 1, 0)
  @words[row] |= bit_of(piece)
}

pub fn Level.remove(edit self, piece: Size) {
  claim every other: Size { @has(other) == ((old self).has(other) and other != piece) }

  if edit @words.get(row_of(piece)) is some(bits) { bits &= ~bit_of(piece) }
}

// Returns one of the pieces that's among a peer's offers, if there is one. Each is equally likely.
pub fn Level.draw(edit self, offers: BitSet, edit rng: random.Rng) -> Size? {
  claim if result is some(piece) { @has(piece) and offers.has(piece) }
  claim @words == old @words

  // If there are many, a guess soon hits one. This gives up before it has cost more than counting.
  for _ in 0..@rows.size / 16 {
    guess = rng.below(@rows.size * 64)
    piece = piece_at(@rows[guess / 64], guess % 64)
    if has_piece(@words, piece) and offers.has(piece) { return piece }
  }

  offered = offers.key()
  var count = 0, empty_count = 0
  for row in @rows {
    count += @shared_in(row, offered).count_ones()
    empty_count += Int(@words[row] == 0)
  }

  if empty_count > @rows.size / 4 { @forget_empty_rows() }
  if count == 0 { return none }

  var place = rng.below(count)
  for row in @rows {
    shared = @shared_in(row, offered)
    if place < shared.count_ones() {
      position = position_of(shared, place)
      piece = piece_at(row, position)
      prove piece >> 6 == row and (piece & 63) == position
      prove row < offered.size and ((offered[row] >> position) & 1) == 1
      prove ((@words[row] >> position) & 1) == 1
      return piece
    }

    place -= shared.count_ones()
  }

  panic("every piece was counted")
}

fn Level.forget_empty_rows(edit self) {
  for at in reverse 0..@rows.size {
    if @words[@rows[at]] == 0 { @listed.remove(@rows.swap_remove(at)) }
  }
}

fn Level.shared_in(self, row: Size, offered: [Bits]) -> Bits {
  @words[row] & (offered.get(row) else 0)
}

fn has_piece(words: [Bits], piece: Size) -> Bool {
  ((words.get(row_of(piece)) else 0) & bit_of(piece)) != 0
}

// Returns where the set bit is that has `place` others below it.
fn position_of(bits: Bits, place: Size) -> Size {
  claim result < 64 and ((bits >> result) & 1) == 1

  var passed = 0
  for position in 0..64 {
    if ((bits >> position) & 1) == 0 { continue }
    if passed == place { return position }
    passed += 1
  }

  panic("there are more set bits than that")
}
