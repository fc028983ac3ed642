// Helpers for the scripts that time whole downloads. Each block has one byte.

import swarm { Block, Download, Layout, Options, Peer }
import tasks

pub fn new_download(pieces: Int, blocks_each: Int, has_clock: Bool) -> Download {
  Download.new(Layout.new(pieces * blocks_each, blocks_each, 1), 0, Options { has_clock })
}

// Answers requests in the order made, 50 to a millisecond, until the download is done. The first
// block of each spoiled piece is bad until it's fetched again. With `has_setbacks`, one request
// in a thousand is met by a short pause or times out.
pub fn serve(edit download: Download, spoiled: Set<Int> = Set(), has_setbacks: Bool = false) {
  var bytes = List.filled(download.layout.piece_size, u8(0))
  var in_flight = Deque<(Peer, Block)>(), answered = 0, mended = Set<Int>()
  loop {
    while download.next_action() is some(action) {
      match action {
        :request(peer, block) => in_flight.push_back((peer, block))
        :check(piece) => {
          bytes[0] = u8(Int(spoiled.has(piece) and not mended.has(piece)))
          download.checked(piece, bytes, passed: bytes[0] == 0)
        }
        :distrust(peer) => if peer >= 0 { panic("only a liar has a negative number") }
        :cancel(_, _) | :hold(_, _) => {}
      }
    }

    (peer, block) = in_flight.pop_front() else break
    download.set_time(answered / 50)
    answered += 1
    match if has_setbacks { answered % 2000 } else { -1 } {
      0 => download.timed_out(peer, block)
      1000 => {
        download.paused(peer)
        download.unpaused(peer)
      }
      else => {
        is_stored = download.received(peer, block)
        if is_stored and block.offset == 0 and spoiled.has(block.piece) { mended.add(block.piece) }
      }
    }
  }

  if not download.is_done() { panic("the download didn't finish") }
}

pub fn time_of<E>(work: fn() fails E) -> Duration {
  start = Clock.monotonic()
  work()
  Clock.monotonic() - start
}

// Fails as soon as the work has used more than this much of a processor's time.
pub fn expect_within<E: Copy>(name: Str, limit: Duration, work: fn() fails E) {
  Console.print("{name}, within {limit.ms()} ms")
  took = time_of(() => tasks.isolated(limits: tasks.Limits { cpu: :total(limit) }, () => work()))
  Console.print("  took {took.ms()} ms")
}

// Fails unless the time grows in step with the pieces. With 16 times as many, each may take four
// times as long, which leaves room for caches and a noisy machine.
pub fn expect_in_step<E: Copy>(name: Str, pieces: Int, work: concurrent fn(Int) fails E) {
  small = time_of(() => work(pieces / 16))
  expect_within(name, small * 16 * 4, () => work(pieces))
}
