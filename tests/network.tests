// Downloads over a simulated network, from peers of very different speeds.

import random
import swarm { Block, Download, Layout, Options, Peer }
import ./helpers { touch }

// Times here are in nanoseconds, since a fast peer's block doesn't take a whole number of
// milliseconds.
const millisecond = 1_000_000

// A peer sends blocks one after another, in the order asked. `coming` has when each will arrive.
data Link { bytes_per_second: Int, round_trip: Int, coming: List<(Int, Block)> = [] }

fn Link.time_for(self, block: Block) -> Int { block.size * 1000 * millisecond / @bytes_per_second }

fn Link.ask(edit self, block: Block, now: Int) {
  start = max(now + @round_trip, @coming.last()?.0 else 0)
  @coming.push((start + @time_for(block), block))
}

// Returns how many milliseconds 128 MiB take. A peer's number is its place among the links. No peer
// heeds a cancellation, and nothing is reported but offers, the time, blocks and checks.
fn time_to_download(take links: List<Link>, options: Options, seed: Int) -> Int {
  var download = Download.new(Layout.new(128 << 20, 1 << 20, 16 << 10), seed, options), now = 0
  bytes = List.filled(1 << 20, u8(0))
  for number in 0..links.size { download.offered_all(Peer(number)) }

  loop {
    while download.next_action() is some(action) {
      match action {
        :request(peer, block) => links[Int(peer)].ask(block, now)
        :check(piece) => download.checked(piece, bytes, passed: true)
        :cancel(_, _) | :distrust(_) | :hold(_, _) => {}
      }
    }

    if download.is_done() { return now / millisecond }

    number = links.find_min_by(link => link.coming.first()?.0 else Int.max_value()) else 0
    (arrival, block) = links[number].coming.remove(0)
    now = arrival
    download.set_time(now / millisecond)
    _ = download.received(Peer(number), block)
  }
}

test "thirty slow peers hardly hold up a fast one" {
  fast = Link { bytes_per_second: 10 << 20, round_trip: 20 * millisecond }
  var links = List.filled(30, Link { bytes_per_second: 4 << 10, round_trip: 200 * millisecond })
  links.insert(each(0, 15, 30), fast)
  expect time_to_download(links, Options { has_clock: true }, seed: each(0..2)) <= 20_000
}

// A peer that sends blocks one after another, in the order asked, and heeds a cancellation unless
// it has begun that block. Its times are in milliseconds.
data Plodder { pace: Int, waiting: List<(Int, Block)> = [], sending: (Int, Block)? = none }

// Returns the block that it finishes at this time, if any, and begins the next that it has heard
// of.
fn Plodder.work(edit self, now: Int) -> Block? {
  finished = if @sending is some((end, _)) and end <= now { @sending.take()?.1 } else { none }
  if @sending is none and @waiting.first() is some((heard_at, _)) and heard_at <= now {
    @sending = (now + @pace, @waiting.remove(0).1)
  }

  finished
}

// Every peer offers everything, and a pace is how many seconds it takes over a block. The real file
// is all zeros. Returns whether any piece was held.
fn expect_plodders_finish(
  take download: Download,
  paces: [Int],
  hours: Int,
  liar_paces: [Int] = [],
) -> ignorable Bool {
  layout = download.layout
  var plodders = (paces + liar_paces).map(seconds => Plodder { pace: seconds * 1000 })
  var file = List.filled(layout.piece_count(), List.filled(layout.piece_size, u8(0)))
  var has_held = false
  round_trip = 200
  for number in 0..plodders.size { download.offered_all(Peer(number)) }

  for now in 0..=hours * 3_600_000 by round_trip {
    download.set_time(now)
    for number, edit plodder in plodders {
      if plodder.work(now) is some(block) and download.received(Peer(number), block) {
        file[block.piece][block.offset] = u8(Int(number >= paces.size))
      }
    }

    while download.next_action() is some(action) {
      match action {
        :request(peer, block) => plodders[Int(peer)].waiting.push((now + round_trip, block))
        :cancel(peer, block) => plodders[Int(peer)].waiting.retain(((_, other)) => other != block)
        :check(piece) => download.checked(piece, file[piece], file[piece].all(byte => byte == 0))
        :distrust(peer) => expect Int(peer) >= paces.size
        :hold(_, _) => has_held = true
      }
    }

    if download.is_done() { break }
  }

  expect download.is_done()
  has_held
}

test "four peers that are all slower than the request timeout finish within an hour" {
  layout = Layout.new(1 << 20, 256 << 10, 16 << 10)
  download = Download.new(layout, seed: each(0..8), Options { has_clock: true })
  has_held = expect_plodders_finish(download, [35, 40, 45, 50], hours: 1)
  expect not has_held
}

test "slow peers finish within three hours, however many liars have touched a piece" {
  var download = Download.new(Layout.new(256, 16, 1), 0, Options { has_clock: true })
  for number in 0..each(1, 2, 3, 10) { touch(edit download, Peer(100 + number), 0, 1) }
  paces: List<Int> = each([41, 45], [35, 40, 45, 50])
  expect_plodders_finish(download, paces, hours: 3)
}

// A peer that's slower than the request timeout is asked for each block again, and sends it twice.
// So to outlast a liar that's still there, it has to send two blocks within the hold timeout.
test "peers that beat the hold timeout finish, whatever pieces liars have touched or still spoil" {
  seed = each(0..200)
  var rng = random.new(seed)
  pieces = rng.between(2, 4)
  blocks_each = rng.between(2, 6)
  layout = Layout.new(pieces * blocks_each, blocks_each, 1)
  var download =
    Download.new(layout, seed, Options { has_clock: true, endgame_blocks: rng.between(0, 32) })

  for number in 0..rng.between(0, 6) {
    touch(edit download, Peer(100 + number), rng.between(1, pieces - 1), 0)
  }

  liar_paces = List.filled_by(each(0, rng.between(1, 4)), _ => rng.between(1, 119))
  slowest = if liar_paces.is_empty() { 119 } else { 59 }
  paces = List.filled_by(rng.between(1, 4), _ => rng.between(20, slowest))
  expect_plodders_finish(download, paces, hours: 24, liar_paces)
}
