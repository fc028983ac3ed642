// How a file is cut into pieces, which are checked, and pieces into blocks, which are requested.

// Part of a piece. The offset counts bytes from the start of the piece. The fields are plain Ints,
// so that whatever a peer sent can be reported as it came.
pub data Block { piece: Int, offset: Int, size: Int }

type Length = Size where it >= 1

pub type Layout {
  pub readonly file_size: Size,
  pub readonly piece_size: Length,
  pub readonly block_size: Length,
}

pub type LayoutError = bad_file_size(Int) | bad_piece_size(Int) | bad_block_size(Int)

LayoutError is Shown {
  fn text(self) -> Text {
    match self {
      :bad_file_size(size) => "a file can't have {size} bytes"
      :bad_piece_size(size) => "a piece can't have {size} bytes"
      :bad_block_size(size) => "a block can't have {size} bytes"
    }
  }
}

// The file's last piece may be short, and so may each piece's last block.
pub fn Layout.new(file_size: Int, piece_size: Int, block_size: Int = 16_384) -> Layout
    fails LayoutError {
  claim succeeds
    == (Size.of(file_size) is not none
      and Length.of(piece_size) is not none
      and Length.of(block_size) is not none)
  claim if succeeds {
    (result.file_size, result.piece_size, result.block_size) == (file_size, piece_size, block_size)
  }

  Layout {
    file_size: Size.of(file_size) else fail LayoutError.bad_file_size(file_size),
    piece_size: Length.of(piece_size) else fail LayoutError.bad_piece_size(piece_size),
    block_size: Length.of(block_size) else fail LayoutError.bad_block_size(block_size),
  }
}

pub fn Layout.piece_count(self) -> Size {
  // The pieces reach the end of the file, and none is empty.
  claim (result - 1) * @piece_size < @file_size <= result * @piece_size

  @file_size.ceil_div(@piece_size)
}

pub fn Layout.has_piece(self, piece: Int) -> Bool { 0 <= piece < @piece_count() }

// Returns where a piece begins in the file.
pub fn Layout.start_of(self, piece: Int) -> Size {
  require @has_piece(piece)

  piece * @piece_size
}

pub fn Layout.size_of(self, piece: Int) -> Size {
  require @has_piece(piece)

  min(@piece_size, @file_size - @start_of(piece))
}

pub fn Layout.blocks_in(self, piece: Int) -> Size {
  require @has_piece(piece)

  @size_of(piece).ceil_div(@block_size)
}

// Returns one of a piece's blocks, counting from 0.
pub fn Layout.block(self, piece: Int, index: Int) -> Block {
  require @has_piece(piece), 0 <= index < @blocks_in(piece)
  claim @has_block(result) and result.piece == piece and @index_of(result) == index

  offset = index * @block_size
  Block { piece, offset, size: min(@block_size, @size_of(piece) - offset) }
}

// Returns how many blocks the whole file has.
pub fn Layout.block_count(self) -> Size {
  whole_pieces = @file_size / @piece_size
  rest = @file_size % @piece_size
  whole_pieces * @piece_size.ceil_div(@block_size) + rest.ceil_div(@block_size)
}

// Whether a block is exactly one of those that the file is cut into.
pub spec fn Layout.has_block(self, block: Block) -> Bool {
  @has_piece(block.piece)
    and 0 <= block.offset < @size_of(block.piece)
    and block.offset == @index_of(block) * @block_size
    and block.size == min(@block_size, @size_of(block.piece) - block.offset)
}

pub spec fn Layout.index_of(self, block: Block) -> Int { block.offset / @block_size }

// Storing a block can't touch another block's bytes, or any outside its own piece.
pub proof fn blocks_are_apart(layout: Layout, a: Block, b: Block) {
  require layout.has_block(a), layout.has_block(b)

  spec a_start = layout.start_of(a.piece) + a.offset
  spec b_start = layout.start_of(b.piece) + b.offset
  claim a.offset >= 0 and a.size >= 1 and a.offset + a.size <= layout.size_of(a.piece)
  claim a_start + a.size <= layout.file_size
  claim a == b or a_start + a.size <= b_start or b_start + b.size <= a_start
}

// Each byte of the file is in some block, so a piece that has all its blocks has all its bytes.
pub proof fn blocks_cover_the_file(layout: Layout, at: Size) {
  require at < layout.file_size

  spec piece = at / layout.piece_size
  spec index = at % layout.piece_size / layout.block_size
  claim layout.has_piece(piece) and index < layout.blocks_in(piece)
  claim if layout.block(piece, index) returns block {
    0 <= at - (layout.start_of(piece) + block.offset) < block.size
  }
}
