test "the last piece, and each piece's last block, may be short" {
  layout = Layout.new(25, 10, 4)
  expect layout.piece_count() == 3 and layout.block_count() == 8
  expect layout.block(1, 2) == Block { piece: 1, offset: 8, size: 2 }
  expect layout.start_of(2) == 20 and layout.size_of(2) == 5
  expect layout.block(2, 1) == Block { piece: 2, offset: 4, size: 1 }
}

test "impossible sizes are refused" {
  expect Layout.new(-1, 10) fails :bad_file_size(-1)
  expect Layout.new(10, 0) fails :bad_piece_size(0)
  expect Layout.new(10, 10, 0) fails :bad_block_size(0)
  expect Layout.new(Int.max_value(), 10) fails :bad_file_size(_)
}

test "the blocks cover the file once, in order" {
  layout = Layout.new(each(0..20), each(1..8), each(1..8))
  var covered = 0, blocks = 0
  for piece in 0..layout.piece_count() {
    for index in 0..layout.blocks_in(piece) {
      block = layout.block(piece, index)
      expect layout.start_of(piece) + block.offset == covered
      expect 1 <= block.size <= layout.block_size
      covered += block.size
      blocks += 1
    }
  }

  expect covered == layout.file_size and blocks == layout.block_count()
}
