// Downloads a file from four pretend peers, and restarts partway. To make it real, send requests
// and cancellations in `act`, report what your network hears in `tick`, and make `stored` a file.

import sha256 { sha256 }
import swarm { Block, Download, Layout, Options, Peer }

const original = "Distributing a large file goes faster when everyone who has a part can share it."
const file_id = "quote.txt"

// A peer's number is its row, and its delay is how many ticks it takes to answer.
table Character | delay: Int | offers: [Int] {
  steady        | 3          | [0, 1, 2, 3, 4, 5, 6]
  quitter       | 1          | [0, 1, 2, 3]
  liar          | 2          | [2, 3, 4, 5]
  sleeper       | 99         | [0, 6]
}

const timeout = 5

// How long a holder has for each block. It's longer than an ordinary pause or timeout.
const patience = 3 * timeout

// A hold's timer runs from when it began, or when a block of its piece was last stored.
data Hold { peer: Peer, since: Int }

fn peer_of(character: Character) -> Peer { Peer(Int(character)) }

fn character_of(peer: Peer) -> Character { Character.all[Int(peer)] }

type Client {
  download: Download,
  digests: List<[u8; 32]>,  // A real client gets these from someone that it trusts.
  stored: List<u8>,
  sent_at: Map<(Peer, Block), Int> = Map(),
  held: Map<Int, Hold> = Map(),
  now: Int = 0,
}

fn Client.new(layout: Layout, options: Options) -> Client {
  Client {
    download: Download.new(layout, seed: Random.below(1 << 62), options),
    digests: List.filled_by(
      layout.piece_count(),
      piece => sha256(piece_of(original, layout, piece)),
    ),
    stored: List.filled(layout.file_size, 0),
  }
}

fn Client.say(self, news: Str) { Console.print("{@now.zero_pad(2)} {news}") }

// Does all that the download asks for. Call this after any report.
fn Client.act(edit self) {
  while @download.next_action() is some(action) {
    match action {
      :request(peer, block) => @sent_at[(peer, block)] = @now
      :cancel(peer, block) => @sent_at.swap_remove((peer, block))
      :check(piece) => @check(piece)
      :distrust(peer) => {
        @held.retain((_, hold) => hold.peer != peer)
        @say("the {character_of(peer).name} is distrusted")
      }
      :hold(peer, piece) => {
        @held[piece] = Hold { peer, since: @now }
        @say("the {character_of(peer).name} holds piece {piece}")
      }
    }
  }
}

fn Client.check(edit self, piece: Int) {
  @held.swap_remove(piece)
  bytes = piece_of(@stored, @download.layout, piece)
  passed = sha256(bytes) == @digests[piece]
  @download.checked(piece, bytes, passed)
  @say("piece {piece} {if passed { "passed" } else { "failed" }}")
}

fn Client.receive(edit self, peer: Peer, block: Block, bytes: [u8]) {
  if @download.received(peer, Block { ..block, size: bytes.size }) {
    start = @download.layout.start_of(block.piece) + block.offset
    @stored[start..start + bytes.size].copy_from(bytes)
    if edit @held.get(block.piece) is some(hold) { hold.since = @now }
  }
}

// Reports the requests that have been answered, and the requests and holds that have taken too
// long.
fn Client.tick(edit self) {
  @now += 1
  for (peer, block), sent in copy @sent_at {
    character = character_of(peer)
    if @now - sent >= character.delay {
      @sent_at.swap_remove((peer, block))
      @receive(peer, block, answer(character, @download.layout, block))
    } else if @now - sent >= timeout {
      @download.timed_out(peer, block)
      @say("the {character.name} timed out")
    }
  }

  for piece, hold in copy @held {
    if @now - hold.since >= patience {
      @held.swap_remove(piece)
      @download.gave_up(hold.peer, piece)
      @say("gave up on the {character_of(hold.peer).name} for piece {piece}")
    }
  }

  @act()
}

fn Client.connect(edit self, characters: [Character]) {
  for character in characters { @download.offered(peer_of(character), character.offers) }
  @act()
}

fn Client.disconnect(edit self, character: Character) {
  @sent_at.retain(((peer, _), _) => peer != peer_of(character))
  @download.left(peer_of(character))
  @say("the {character.name} left")
  @act()
}

fn piece_of(file: [u8], layout: Layout, piece: Int) -> [u8] {
  file[layout.start_of(piece)..][..layout.size_of(piece)]
}

// Returns what a pretend peer sends.
fn answer(character: Character, layout: Layout, block: Block) -> List<u8> {
  if character is :liar { return List.filled(block.size, '#') }
  copy piece_of(original, layout, block.piece)[block.offset..][..block.size]
}

fn main() {
  layout = Layout.new(original.size, piece_size: 12, block_size: 4)
  options = Options { queue_size: 1, endgame_blocks: 2 }
  var client = Client.new(layout, options)

  client.connect(Character.all)
  for _ in 0..3 { client.tick() }
  client.disconnect(:quitter)
  while client.download.complete_count < 5 { client.tick() }

  // A real client syncs its file, and then saves this record and the peers that it distrusts.
  saved = client.download.resume_record(file_id)
  trusted = [Character.steady, Character.liar].filter(
    one => not client.download.is_distrusted(peer_of(one))
  )
  client.say("restarting from a record of {saved.size} bytes")
  client.sent_at.clear()
  client.held.clear()
  client.download = Download.resume(layout, file_id, saved, seed: Random.below(1 << 62), options)

  client.connect(trusted)
  while not client.download.is_done() { client.tick() }
  client.say(client.stored.utf8_lossy())
}
