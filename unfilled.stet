// Finds the most urgent of the started pieces that have a block that nobody is being asked for.
//
// There are usually few, but one peer can leave every piece of the file partial. So they're kept in
// rows of 64, and a search compares a whole row with a peer's offers at once. It begins with the
// most urgent row, and stops when no other can do better.

import sorted { SortedMap }
import ./rows { Bits, bit_of, piece_at, row_of }

// The lower this is, the sooner a piece is worked on.
pub type Urgency = (Size, Size)

// The pieces of a row that are equally urgent.
type Tier { urgency: Urgency, pieces: Bits }

// The most urgent tier comes first, and `pieces` has those of every tier.
type Row { pieces: Bits = 0, tiers: List<Tier> = [] }

// `order` has each row's pieces again, by the urgency of its first tier and then its number.
pub type Unfilled {
  rows: Map<Size, Row> = Map(),
  order: SortedMap<(Urgency, Size), Bits> = SortedMap.new(),
}

pub fn Unfilled.new() -> Unfilled { Unfilled {} }

pub fn Unfilled.is_empty(self) -> Bool { @rows.is_empty() }

pub fn Unfilled.entries(self) -> List<(Size, Urgency)> {
  var entries = List<(Size, Urgency)>()
  for number, row in @rows {
    for tier in row.tiers {
      var rest = tier.pieces
      while rest != 0 {
        entries.push((piece_at(number, rest.trailing_zeros()), tier.urgency))
        rest &= rest - 1
      }
    }
  }

  entries
}

// Adds a piece, or changes its urgency.
pub fn Unfilled.put(edit self, piece: Size, urgency: Urgency) {
  edit row = @rows.get_or_insert(row_of(piece), Row {})
  before = row.summary()
  row.remove(bit_of(piece))
  row.add(bit_of(piece), urgency)
  @reorder(row_of(piece), before, row.summary())
}

pub fn Unfilled.remove(edit self, piece: Size) {
  edit row = @rows.get(row_of(piece)) else return
  if (row.pieces & bit_of(piece)) == 0 { return }

  before = row.summary()
  row.remove(bit_of(piece))
  after = row.summary()
  if after is none { @rows.swap_remove(row_of(piece)) }
  @reorder(row_of(piece), before, after)
}

fn Unfilled.reorder(edit self, row: Size, before: (Urgency, Bits)?, after: (Urgency, Bits)?) {
  if before == after { return }
  if before is some((urgency, _)) and urgency != after?.0 { _ = @order.remove((urgency, row)) }
  if after is some((urgency, pieces)) { _ = @order.put((urgency, row), pieces) }
}

// Returns the most urgent piece that `accepts` is true of, or `rival` if none is more urgent than
// that. `accepts` is only asked about the pieces that `narrow` keeps, when it's given a row's
// number and its pieces.
pub fn Unfilled.most_urgent(
  self,
  rival: (Size, Urgency)?,
  narrow: pure fn(Size, Bits) -> Bits,
  accepts: pure fn(Size) -> Bool,
) -> (Size, Urgency)? {
  claim result == rival or (result is some((piece, _)) and accepts(piece))

  var best = rival
  for ((first, number), pieces) in @order.pairs() {
    invariant best == rival or (best is some((found, _)) and accepts(found))

    if best is some((_, urgency)) and urgency <= first { break }
    kept = narrow(number, pieces)
    if kept == 0 { continue }
    for tier in @rows[number].tiers {
      invariant best == rival or (best is some((found, _)) and accepts(found))

      if best is some((_, urgency)) and urgency <= tier.urgency { break }
      if first_accepted(number, tier.pieces & kept, accepts) is some(piece) {
        best = (piece, tier.urgency)
      }
    }
  }

  best
}

fn first_accepted(row: Size, pieces: Bits, accepts: pure fn(Size) -> Bool) -> Size? {
  claim if result is some(piece) { accepts(piece) }

  var rest = pieces
  while rest != 0 {
    piece = piece_at(row, rest.trailing_zeros())
    if accepts(piece) { return piece }
    rest &= rest - 1
  }

  none
}

fn Row.summary(self) -> (Urgency, Bits)? { ((try @tiers.first()).urgency, @pieces) }

fn Row.add(edit self, bit: Bits, urgency: Urgency) {
  @pieces |= bit
  at = @tiers.partition_point(tier => tier.urgency < urgency)
  if @tiers.get(at)?.urgency == urgency {
    @tiers[at].pieces |= bit
  } else {
    @tiers.insert(at, Tier { urgency, pieces: bit })
  }
}

fn Row.remove(edit self, bit: Bits) {
  @pieces &= ~bit
  for edit tier in @tiers { tier.pieces &= ~bit }
  @tiers.retain(tier => tier.pieces != 0)
}
