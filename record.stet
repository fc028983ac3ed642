// The record that a download is resumed from. It takes one bit for each piece, and one for each
// block of a partial piece.

import bitset { BitSet }
import bytes { Bytes }
import crc
import sha256 { sha256 }
import ./layout { Layout }

// What a download has stored. The partial pieces include those that are waiting for their check.
pub data Progress { complete: BitSet, partial: Map<Size, BitSet> }

pub spec fn Progress.fits(self, layout: Layout) -> Bool {
  (every piece: Int {
    if @complete.has(piece) { layout.has_piece(piece) }
  }) and every piece, _ in @partial { layout.has_piece(piece) and not @complete.has(piece) }
}

pub type ResumeError = damaged | other_file

ResumeError is Shown {
  fn text(self) -> Text {
    match self {
      :damaged => "the resume record is damaged"
      :other_file => "the resume record is for another file, or another layout of it"
    }
  }
}

// This is followed by the CRC of its bytes, since a flipped bit could make a piece count as
// complete.
data Record { fingerprint: List<u8>, complete: List<u8>, partial: List<PartialPiece> }
data PartialPiece { piece: Size, blocks: List<u8> }

Record is Bytes

pub fn encode(progress: Progress, layout: Layout, file_id: [u8]) -> List<u8> {
  seal(Record {
    fingerprint: fingerprint(layout, file_id),
    complete: to_bitmap(progress.complete),
    partial: progress.partial.map((piece, blocks) => PartialPiece {
      piece,
      blocks: to_bitmap(blocks),
    }),
  })
}

pub fn decode(sealed: [u8], layout: Layout, file_id: [u8]) -> Progress fails ResumeError {
  claim if succeeds { result.fits(layout) }

  record = unseal(sealed) else fail :damaged
  if record.fingerprint != fingerprint(layout, file_id) { fail :other_file }

  complete = from_bitmap(record.complete, layout.piece_count()) else fail :damaged
  var partial = Map<Size, BitSet>()
  for entry in record.partial {
    piece = entry.piece
    if not layout.has_piece(piece) or complete.has(piece) or partial.has(piece) { fail :damaged }
    partial[piece] = from_bitmap(entry.blocks, layout.blocks_in(piece)) else fail :damaged
  }

  Progress { complete, partial }
}

fn seal(record: Record) -> List<u8> {
  var sealed = bytes.encode(record)
  sealed.put_be32(crc.crc32c(0, sealed))
  sealed
}

fn unseal(sealed: [u8]) -> Record? {
  if sealed.size < 4 { return none }
  body = sealed[..sealed.size - 4]
  if sealed.be32(body.size) != crc.crc32c(0, body) { return none }
  bytes.try_decode<Record>(body)
}

// This guards against a mix-up and not an attack, so eight bytes are plenty.
fn fingerprint(layout: Layout, file_id: [u8]) -> List<u8> {
  sizes = "{layout.file_size} {layout.piece_size} {layout.block_size} "
  copy sha256(concat([sizes, file_id]))[..8]
}

fn to_bitmap(set: BitSet) -> List<u8> {
  var bitmap = List<u8>()
  for n in set.iter() {
    bitmap.grow_to(n / 8 + 1, 0)
    bitmap[n / 8] |= u8(1) << (n % 8)
  }

  bitmap
}

// Returns none if the bitmap has a number that isn't below `count`.
fn from_bitmap(bitmap: [u8], count: Size) -> BitSet? {
  claim if result is some(set) {
    every n: Int {
      if set.has(n) { 0 <= n < count }
    }
  }

  var set = BitSet.new()
  for n in 0..bitmap.size * 8 {
    if ((bitmap[n / 8] >> (n % 8)) & 1) == 0 { continue }
    if n >= count { return none }
    set.add(n)
  }

  set
}
