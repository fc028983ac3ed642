// Works out who supplied corrupt data.
//
// A failed check only shows that some block was wrong. If several peers supplied the piece, their
// blocks' digests are kept until it passes, and then compared with the good ones. So nothing is
// hashed unless a check has failed.

import sha256 { sha256, sha256_of }
import ./attempts { Slot }
import ./layout { Block, Layout }
import ./peers { Peer }

// What one peer sent for one block of a piece that failed. The digest is cryptographic, since a
// peer could otherwise choose bad data that has the good block's digest.
pub data Exhibit { peer: Peer, block: Block, digest: [u8; 32] }

// Returns the peer that supplied every block, if there is one.
pub fn sole_supplier(slots: [Slot]) -> Peer? {
  claim every peer: Peer {
    (result == peer) == (slots.size > 0 and every slot in slots { slot == :supplied(peer) })
  }

  :supplied(peer) = try slots.first() else return none
  if slots.all(slot => slot == :supplied(peer)) { peer } else { none }
}

// Returns an exhibit for each block of a failed piece that a peer supplied.
pub fn exhibits_of(layout: Layout, piece: Int, slots: [Slot], bytes: [u8]) -> List<Exhibit> {
  claim every exhibit in result {
    exhibit.agrees_with(bytes) and exhibit.names_supplier(slots, layout)
  }

  var exhibits = List<Exhibit>()
  for index, slot in slots {
    :supplied(peer) = slot else continue
    block = layout.block(piece, index)
    exhibits.push(Exhibit { peer, block, digest: digest_of(block, bytes) })
  }

  exhibits
}

// Returns the peer of each exhibit that differs from the verified piece.
pub fn contradicted(exhibits: [Exhibit], verified: [u8]) -> List<Peer> {
  claim every peer: Peer {
    result.has(peer)
      == any exhibit in exhibits { exhibit.peer == peer and not exhibit.agrees_with(verified) }
  }

  exhibits
    .filter(exhibit => exhibit.digest != digest_of(exhibit.block, verified))
    .map(exhibit => exhibit.peer)
}

fn digest_of(block: Block, piece_bytes: [u8]) -> [u8; 32] {
  sha256(piece_bytes[block.offset..block.offset + block.size])
}

pub spec fn Exhibit.agrees_with(self, piece_bytes: [u8]) -> Bool {
  start = @block.offset
  end = start + @block.size
  0 <= start <= end <= piece_bytes.size and @digest == sha256_of(piece_bytes[start..end])
}

// Whether the exhibit's bytes lie inside one block, and its peer is the one that supplied that.
pub spec fn Exhibit.names_supplier(self, slots: [Slot], layout: Layout) -> Bool {
  index = @block.offset / layout.block_size
  @block.offset == index * layout.block_size
    and @block.size <= layout.block_size
    and 0 <= index < slots.size
    and slots[index] == :supplied(@peer)
}
