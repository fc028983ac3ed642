import codec

fn small_layout() -> Layout { Layout.new(100, 10, 3) }

fn sample() -> Progress {
  Progress { complete: BitSet.of([0, 1, 9]), partial: Map.of_pairs([(Size(4), BitSet.of([1, 3]))]) }
}

// Records that users have saved must stay readable.
test "the format doesn't change" {
  saved = "83d7b348b8f7fea1024006ceb704410a42030248043553cb0aa956ecf2bc746b"
  expect codec.hex(encode(sample(), small_layout(), "id")) == saved
  progress = decode(codec.from_hex(saved) else panic("it's hex"), small_layout(), "id")
  expect progress.complete.list() == [0, 1, 9]
  expect progress.partial.map((piece, blocks) => (piece, blocks.list())) == [(4, [1, 3])]
}

test "a record with a flipped bit, or that's cut short, is refused" {
  sealed = encode(sample(), small_layout(), "id")
  for at in 0..sealed.size {
    expect decode(sealed[..at], small_layout(), "id") fails :damaged
    for bit in 0..8 {
      var flipped = copy sealed
      flipped[at] ^= u8(1) << bit
      expect decode(flipped, small_layout(), "id") fails :damaged
    }
  }
}

test "another file's record is refused" {
  sealed = encode(sample(), small_layout(), "id")
  expect decode(sealed, small_layout(), "other") fails :other_file
  other = each(Layout.new(99, 10, 3), Layout.new(100, 11, 3), Layout.new(100, 10, 4))
  expect decode(sealed, other, "id") fails :other_file
}

fn partial(piece: Size, blocks: u8) -> PartialPiece { PartialPiece { piece, blocks: [blocks] } }

test "a record that's well sealed but impossible is refused" {
  good = Record { fingerprint: fingerprint(small_layout(), "id"), complete: [1], partial: [] }
  expect decode(seal(good), small_layout(), "id").complete.has(0)

  bad = each(
    Record { ..good, complete: [0, 4] },  // There's no piece 10.
    Record { ..good, partial: [partial(10, 1)] },
    Record { ..good, partial: [partial(1, 16)] },  // There's no block 4.
    Record { ..good, partial: [partial(0, 1)] },   // Piece 0 is complete.
    Record { ..good, partial: [partial(1, 1), partial(1, 2)] },
  )

  expect decode(seal(bad), small_layout(), "id") fails :damaged
}
