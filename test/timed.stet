// Helpers for the scripts that time whole downloads. Each block has one byte.

import swarm { Block, Download, Layout, Options, Peer }
import tasks

pub fn new_download(pieces: Int, blocks_each: Int, has_clock: Bool) -> Download {
  Download.new(Layout.new(pieces * blocks_each, blocks_each, 1), 0, Options { has_clock })
}

// Answers requests in the order made, 50 to a millisecond, until the download is done. The first
// block of each spoiled piece is bad, so that piece fails once.
pub fn serve(edit download: Download, spoiled: Set<Int> = Set()) {
  var bytes = List.filled(download.layout.piece_size, u8(0))
  var in_flight = Deque<(Peer, Block)>(), answered = 0, failed = Set<Int>()
  loop {
    while download.next_action() is some(action) {
      match action {
        :request(peer, block) => in_flight.push_back((peer, block))
        :check(piece) => {
          bytes[0] = u8(Int(spoiled.has(piece) and failed.add(piece)))
          download.checked(piece, bytes, passed: bytes[0] == 0)
        }
        :cancel(_, _) | :distrust(_) | :hold(_, _) => {}
      }
    }

    (peer, block) = in_flight.pop_front() else break
    download.set_time(answered / 50)
    _ = download.received(peer, block)
    answered += 1
  }

  if not download.is_done() { panic("the download didn't finish") }
}

pub fn time_of<E>(work: fn() fails E) -> Duration {
  start = Clock.monotonic()
  work()
  Clock.monotonic() - start
}

// Fails as soon as the work has used more than this much of a processor's time.
pub fn expect_within<E: Copy>(name: Str, limit: Duration, work: fn() fails E) {
  Console.print("{name}, within {limit.ms()} ms")
  took = time_of(() => tasks.isolated(limits: tasks.Limits { cpu: :total(limit) }, () => work()))
  Console.print("  took {took.ms()} ms")
}
