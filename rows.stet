// Numbers the pieces in rows of 64, as a BitSet's words do, so that a whole row can be compared
// with a peer's offers at once.

// Some of the pieces of one row, as a bit for each.
pub type Bits = u64

pub fn row_of(piece: Size) -> Size { piece >> 6 }

pub fn bit_of(piece: Size) -> Bits { u64(1) << (piece & 63) }

// Returns the piece whose bit is at this position in a row.
pub fn piece_at(row: Size, position: Size) -> Size { row * 64 + position }
