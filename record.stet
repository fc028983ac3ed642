// The record that a download is resumed from. It takes one bit for each piece, and one for each
// block of a partial piece.

import bitset { BitSet }
import bytes { Bytes }
import crc
import sha256 { sha256, sha256_of }
import ./layout { Layout }

// What a download has stored. The partial pieces include those that are waiting for their check.
pub data Progress { complete: BitSet, partial: Map<Size, BitSet> }

pub type ResumeError = damaged | other_file

ResumeError is Shown {
  fn text(self) -> Text {
    match self {
      :damaged => "the resume record is damaged"
      :other_file => "the resume record is for another file, or another layout of it"
    }
  }
}

// This is followed by the CRC of its bytes, since a flipped bit could make a piece count as
// complete.
data Record { fingerprint: List<u8>, complete: List<u8>, partial: List<PartialPiece> }
data PartialPiece { piece: Size, blocks: List<u8> }

Record is Bytes

pub fn encode(progress: Progress, layout: Layout, file_id: [u8]) -> List<u8> {
  claim if progress.fits(layout) { is_record_of(result, progress, layout, file_id) }

  seal(to_record(progress, fingerprint(layout, file_id)))
}

pub fn decode(sealed: [u8], layout: Layout, file_id: [u8]) -> Progress fails ResumeError {
  claim if succeeds { result.fits(layout) }
  claim every saved: Progress {
    if is_record_of(sealed, saved, layout, file_id) { succeeds and result.is_same_as(saved) }
  }

  record = unseal(sealed) else fail :damaged
  if record.fingerprint != fingerprint(layout, file_id) { fail :other_file }
  from_record(record, layout) else fail :damaged
}

fn to_record(progress: Progress, fingerprint: List<u8>) -> Record {
  claim result.fingerprint == fingerprint and result.holds(progress)

  var partial = List<PartialPiece>()
  for piece, blocks in progress.partial {
    partial.push(PartialPiece { piece, blocks: to_bitmap(blocks) })
  }

  Record { fingerprint, complete: to_bitmap(progress.complete), partial }
}

// Returns none if the record is impossible for this layout.
fn from_record(record: Record, layout: Layout) -> Progress? {
  claim if result is some(progress) { progress.fits(layout) and record.holds(progress) }
  claim every saved: Progress {
    if record.holds(saved) and saved.fits(layout) { result is not none }
  }

  complete = try from_bitmap(record.complete, layout.piece_count())
  var partial = Map<Size, BitSet>()
  for at, entry in record.partial {
    invariant every piece, _ in partial {
      any done in record.partial[..at] { done.piece == piece }
    }

    invariant every done in record.partial[..at] {
      partial.get(done.piece) is some(blocks) and is_bitmap_of(done.blocks, blocks)
    }

    invariant has_no_repeats(record.partial[..at])

    piece = entry.piece
    if not layout.has_piece(piece) or complete.has(piece) or partial.has(piece) { return none }
    partial[piece] = try from_bitmap(entry.blocks, layout.blocks_in(piece))
  }

  Progress { complete, partial }
}

fn seal(record: Record) -> List<u8> {
  claim is_sealed(result, record)

  var sealed = bytes.encode(record)
  sealed.put_be32(crc.crc32c(0, sealed))
  sealed
}

fn unseal(sealed: [u8]) -> Record? {
  claim every record: Record {
    if is_sealed(sealed, record) { result == record }
  }

  if sealed.size < 4 { return none }
  body = sealed[..sealed.size - 4]
  if sealed.be32(body.size) != crc.crc32c(0, body) { return none }
  bytes.try_decode<Record>(body)
}

// This guards against a mix-up and not an attack, so eight bytes are plenty.
fn fingerprint(layout: Layout, file_id: [u8]) -> List<u8> {
  claim result == fingerprint_of(layout, file_id)

  sizes = "{layout.file_size} {layout.piece_size} {layout.block_size} "
  copy sha256(concat([sizes, file_id]))[..8]
}

fn to_bitmap(set: BitSet) -> List<u8> {
  claim is_bitmap_of(result, set)

  var bitmap = List<u8>()
  numbers = set.list()
  for at, n in numbers {
    invariant every other: Int {
      has_number(bitmap, other) == any done in numbers[..at] { done == other }
    }

    bitmap.grow_to(n / 8 + 1, 0)
    bitmap[n / 8] |= u8(1) << (n % 8)
  }

  bitmap
}

// Returns none if the bitmap has a number that isn't below `count`.
fn from_bitmap(bitmap: [u8], count: Size) -> BitSet? {
  claim if result is some(set) { is_bitmap_of(bitmap, set) and is_below(set, count) }
  claim if result is none {
    any n in count..bitmap.size * 8 { has_number(bitmap, n) }
  }

  var set = BitSet.new()
  for n in 0..bitmap.size * 8 {
    invariant every other: Int { set.has(other) == (other < n and has_number(bitmap, other)) }

    if ((bitmap[n / 8] >> (n % 8)) & 1) == 0 { continue }
    if n >= count { return none }
    set.add(n)
  }

  set
}

// The rest of this file has the terms that its claims are written in.

pub spec fn Progress.fits(self, layout: Layout) -> Bool {
  is_below(@complete, layout.piece_count()) and every piece, blocks in @partial {
    layout.has_piece(piece)
      and not @complete.has(piece)
      and is_below(blocks, layout.blocks_in(piece))
  }
}

pub spec fn Progress.has_block(self, piece: Size, index: Size) -> Bool {
  @partial.get(piece) is some(blocks) and blocks.has(index)
}

pub spec fn Progress.is_same_as(self, other: Progress) -> Bool {
  (every piece: Int { @complete.has(piece) == other.complete.has(piece) }) and every piece: Size {
    every index: Size { @has_block(piece, index) == other.has_block(piece, index) }
  }
}

pub spec fn is_record_of(sealed: [u8], progress: Progress, layout: Layout, file_id: [u8]) -> Bool {
  progress.fits(layout) and any record: Record {
    is_sealed(sealed, record)
      and record.fingerprint == fingerprint_of(layout, file_id)
      and record.holds(progress)
  }
}

spec fn fingerprint_of(layout: Layout, file_id: [u8]) -> [u8] {
  sha256_of("{layout.file_size} {layout.piece_size} {layout.block_size} ".bytes + file_id)[..8]
}

spec fn is_sealed(sealed: [u8], record: Record) -> Bool {
  end = sealed.size - 4
  end >= 0
    and bytes.spells(sealed[..end], record)
    and big_endian(sealed[end..]) == crc.crc32c_of(0, sealed[..end])
}

spec fn Record.holds(self, progress: Progress) -> Bool {
  is_bitmap_of(@complete, progress.complete)
    and has_no_repeats(@partial)
    and (every entry in @partial { entry.is_part_of(progress) })
    and every piece, _ in progress.partial {
      any entry in @partial { entry.piece == piece }
    }
}

spec fn PartialPiece.is_part_of(self, progress: Progress) -> Bool {
  progress.partial.get(@piece) is some(blocks) and is_bitmap_of(@blocks, blocks)
}

spec fn has_no_repeats(entries: [PartialPiece]) -> Bool {
  every j in 0..entries.size {
    every i in 0..j { entries[i].piece != entries[j].piece }
  }
}

spec fn is_bitmap_of(bitmap: [u8], set: BitSet) -> Bool {
  every n: Int { set.has(n) == has_number(bitmap, n) }
}

spec fn has_number(bitmap: [u8], n: Int) -> Bool {
  0 <= n < bitmap.size * 8 and has_bit(bitmap[n / 8], n % 8)
}

spec fn is_below(set: BitSet, count: Int) -> Bool {
  every n: Int {
    if set.has(n) { 0 <= n < count }
  }
}
