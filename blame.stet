// Works out who supplied corrupt data.
//
// A failed check only shows that some block was wrong. If several peers supplied the piece, their
// blocks' digests are kept until it passes, and then compared with the good ones. So nothing is
// hashed unless a check has failed.

import sha256 { sha256, sha256_of }
import ./attempts { Slot }
import ./layout { Layout }
import ./peers { Peer }

// This is cryptographic, or a peer could choose bad data that has the good block's digest.
pub type Digest = [u8; 32]

// What one peer sent for one block. The two are the same until it sends something else. Two that
// differ can't both be right, so no more are needed, however often the piece fails.
data Versions { first: Digest, other: Digest }

// What peers sent in the failed tries at one piece, by the peer and the block's index.
pub type Evidence { sent: Map<(Peer, Size), Versions> = Map() }

pub fn Evidence.new() -> Evidence { Evidence {} }

// Adds the blocks that peers supplied in a try that failed.
pub fn Evidence.add(edit self, layout: Layout, slots: [Slot], bytes: [u8]) {
  claim every peer: Peer {
    every index: Size {
      every digest: Digest {
        @has_other_than(peer, index, digest)
          == ((old self).has_other_than(peer, index, digest)
            or (slots.get(index) == :supplied(peer) and digest_at(layout, bytes, index) != digest))
      }
    }
  }

  for at, slot in slots {
    invariant every peer: Peer {
      every index: Size {
        every digest: Digest {
          @has_other_than(peer, index, digest)
            == ((old self).has_other_than(peer, index, digest)
              or (index < at
                and slots[index] == :supplied(peer)
                and digest_at(layout, bytes, index) != digest))
        }
      }
    }

    :supplied(supplier) = slot else continue
    sent = hash_block(layout, bytes, at)
    edit versions = @sent.get_or_insert((supplier, at), Versions { first: sent, other: sent })
    if sent != versions.first { versions.other = sent }
  }
}

// Returns the peers that sent a block that differs from the verified piece's.
pub fn Evidence.contradicted(self, layout: Layout, verified: [u8]) -> List<Peer> {
  claim every peer: Peer { result.has(peer) == @contradicts(peer, layout, verified) }

  var liars = List<Peer>()
  for (peer, index), versions in @sent {
    invariant every liar in liars { @contradicts(liar, layout, verified) }
    invariant every other: Peer {
      every at: Size {
        if @has_other_than(other, at, digest_at(layout, verified, at)) {
          _rest.has((other, at)) or liars.has(other)
        }
      }
    }

    good = hash_block(layout, verified, index)
    if versions.first != good or versions.other != good { liars.push(peer) }
  }

  liars
}

// Returns the peer that supplied every block, if there is one.
pub fn sole_supplier(slots: [Slot]) -> Peer? {
  claim every peer: Peer {
    (result == peer) == (slots.size > 0 and every slot in slots { slot == :supplied(peer) })
  }

  :supplied(peer) = try slots.first() else return none
  if slots.all(slot => slot == :supplied(peer)) { peer } else { none }
}

fn hash_block(layout: Layout, piece_bytes: [u8], index: Size) -> Digest {
  claim result == digest_at(layout, piece_bytes, index)

  sha256(piece_bytes[index * layout.block_size..].first_items(layout.block_size))
}

// The SHA-256 of one of a piece's blocks.
pub spec fn digest_at(layout: Layout, piece_bytes: [u8], index: Size) -> Digest {
  start = min(index * layout.block_size, piece_bytes.size)
  sha256_of(piece_bytes[start..min(start + layout.block_size, piece_bytes.size)])
}

// Whether a peer has sent anything for a block that doesn't have this digest.
pub spec fn Evidence.has_other_than(self, peer: Peer, index: Size, digest: Digest) -> Bool {
  @sent.get((peer, index)) is some(versions)
    and (versions.first != digest or versions.other != digest)
}

pub spec fn Evidence.contradicts(self, peer: Peer, layout: Layout, verified: [u8]) -> Bool {
  any index: Size {
    @has_other_than(peer, index, digest_at(layout, verified, index))
  }
}
