// Downloads a file from four pretend peers, and restarts partway. To make it real, send requests
// and cancellations in `act`, report what your network hears in `wait`, read `now` from
// Clock.monotonic(), and make `stored` a file.

import sha256 { sha256 }
import swarm { Block, Download, Layout, Options, Peer }

const original = "Distributing a large file goes faster when everyone who has a part can share it."
const file_id = "quote.txt"

// A peer's number is its row, and its delay is how many milliseconds it takes to answer.
table Character | delay: Int | offers: [Int] {
  steady        | 300        | [0, 1, 2, 3, 4, 5, 6]
  quitter       | 100        | [0, 1, 2, 3]
  liar          | 200        | [2, 3, 4, 5]
  sleeper       | 9900       | [0, 6]
}

// These timeouts suit the pretend peers. Real ones need something more like the defaults.
const options = Options {
  has_clock: true,
  request_timeout: 500,
  hold_timeout: 1500,
  endgame_blocks: 2,
}

fn peer_of(character: Character) -> Peer { Peer(Int(character)) }

fn character_of(peer: Peer) -> Character { Character.all[Int(peer)] }

type Client {
  download: Download,
  digests: List<[u8; 32]>,  // A real client gets these from someone that it trusts.
  stored: List<u8>,
  arrivals: Map<(Peer, Block), Int> = Map(),  // When the pretend network will bring each block.
  now: Int = 0,
  began: Int = 0,  // When the download was made or resumed, which its own time counts from.
}

fn Client.new(layout: Layout) -> Client {
  Client {
    download: Download.new(layout, seed: Random.below(1 << 62), options),
    digests: List.filled_by(
      layout.piece_count(),
      piece => sha256(piece_of(original, layout, piece)),
    ),
    stored: List.filled(layout.file_size, 0),
  }
}

fn Client.say(self, news: Str) { Console.print("{@now.zero_pad(4)} {news}") }

// Does all that the download asks for. Call this after any report.
fn Client.act(edit self) {
  while @download.next_action() is some(action) {
    match action {
      :request(peer, block) => @arrivals[(peer, block)] = @now + character_of(peer).delay
      :cancel(peer, block) => {
        @arrivals.swap_remove((peer, block))
        @say("a request to the {character_of(peer).name} is canceled")
      }
      :check(piece) => @check(piece)
      :distrust(peer) => @say("the {character_of(peer).name} is distrusted")
      :hold(peer, piece) => @say("the {character_of(peer).name} holds piece {piece}")
    }
  }
}

fn Client.check(edit self, piece: Int) {
  bytes = piece_of(@stored, @download.layout, piece)
  passed = sha256(bytes) == @digests[piece]
  @download.checked(piece, bytes, passed)
  @say("piece {piece} {if passed { "passed" } else { "failed" }}")
}

fn Client.receive(edit self, peer: Peer, block: Block, bytes: [u8]) {
  if @download.received(peer, Block { ..block, size: bytes.size }) {
    start = @download.layout.start_of(block.piece) + block.offset
    @stored[start..start + bytes.size].copy_from(bytes)
  }
}

// Waits for a block or the download's deadline, whichever is first. Then it reports the time, and
// after that the blocks that came.
fn Client.wait(edit self) {
  var wake_times = @arrivals.values()
  if @download.deadline() is some(deadline) { wake_times.push(@began + deadline) }
  @now = wake_times.min() else panic("a pretend peer always has what's needed")

  @download.set_time(@now - @began)
  for (peer, block), arrival in copy @arrivals {
    if arrival <= @now {
      @arrivals.swap_remove((peer, block))
      @receive(peer, block, answer(character_of(peer), @download.layout, block))
    }
  }

  @act()
}

fn Client.connect(edit self, characters: [Character]) {
  for character in characters { @download.offered(peer_of(character), character.offers) }
  @act()
}

fn Client.disconnect(edit self, character: Character) {
  @arrivals.retain(((peer, _), _) => peer != peer_of(character))
  @download.left(peer_of(character))
  @say("the {character.name} left")
  @act()
}

fn piece_of(file: [u8], layout: Layout, piece: Int) -> [u8] {
  file[layout.start_of(piece)..][..layout.size_of(piece)]
}

// Returns what a pretend peer sends.
fn answer(character: Character, layout: Layout, block: Block) -> List<u8> {
  if character is :liar { return List.filled(block.size, '#') }
  copy piece_of(original, layout, block.piece)[block.offset..][..block.size]
}

fn main() {
  layout = Layout.new(original.size, piece_size: 12, block_size: 4)
  var client = Client.new(layout)

  client.connect(Character.all)
  while client.now < 300 { client.wait() }
  client.disconnect(:quitter)
  while client.download.complete_count < 5 { client.wait() }

  // A real client syncs its file, and then saves this record and the peers that it distrusts.
  saved = client.download.resume_record(file_id)
  trusted = [Character.steady, Character.liar].filter(
    one => not client.download.is_distrusted(peer_of(one))
  )
  client.say("restarting from a record of {saved.size} bytes")
  client.arrivals.clear()
  client.began = client.now
  client.download = Download.resume(layout, file_id, saved, seed: Random.below(1 << 62), options)

  client.connect(trusted)
  while not client.download.is_done() { client.wait() }
  client.say(client.stored.utf8_lossy())
}
