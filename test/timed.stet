// Helpers for the scripts that time whole downloads. Each block has one byte.

import swarm { Download, Layout, Options, Peer }
import tasks
import ./network { Network }

pub fn new_download(pieces: Int, blocks_each: Int, has_clock: Bool = false) -> Download {
  Download.new(Layout.new(pieces * blocks_each, blocks_each, 1), 0, Options { has_clock })
}

// A peer offers a piece, supplies one block of it and leaves.
pub fn leave_a_block(edit download: Download, peer: Peer, piece: Int) {
  download.offered(peer, [piece])
  some(:request(_, block)) = download.next_action() else panic("the piece is needed")
  _ = download.received(peer, block)
  download.left(peer)
}

// Answers requests in the order made, 50 to a millisecond, until there are no more. The first block
// of each spoiled piece is bad until it's fetched again. With `has_setbacks`, one request in a
// thousand is met by a short pause or times out.
pub fn serve(
  edit download: Download,
  spoiled: Set<Int> = Set(),
  has_setbacks: Bool = false,
  is_prompt: Bool = false,
) {
  var network = Network.new(download.layout, spoiled, is_prompt), answered = 0
  while network.next_request(edit download) is some((peer, block)) {
    download.set_time(answered / 50)
    answered += 1
    match if has_setbacks { answered % 2000 } else { -1 } {
      0 => download.timed_out(peer, block)
      1000 => {
        download.paused(peer)
        download.unpaused(peer)
      }
      else => {
        is_stored = download.received(peer, block)
        if is_stored and block.offset == 0 { network.spoiled.swap_remove(block.piece) }
      }
    }
  }
}

// Serves a download, and fails unless it's then done.
pub fn finish(
  edit download: Download,
  spoiled: Set<Int> = Set(),
  has_setbacks: Bool = false,
  is_prompt: Bool = false,
) {
  serve(edit download, spoiled, has_setbacks, is_prompt)
  if not download.is_done() { panic("the download didn't finish") }
}

pub fn time_of<E>(work: fn() fails E) -> Duration {
  start = Clock.monotonic()
  work()
  Clock.monotonic() - start
}

// Fails as soon as the work has used more than this much of a processor's time.
pub fn expect_within<E: Copy>(name: Str, limit: Duration, work: fn() fails E) {
  Console.print("{name}, within {limit.ms()} ms")
  took = time_of(() => tasks.isolated(limits: tasks.Limits { cpu: :total(limit) }, () => work()))
  Console.print("  took {took.ms()} ms")
}

// Fails unless the time grows in step with the pieces. With 16 times as many, each may take four
// times as long, which leaves room for caches and a noisy machine.
pub fn expect_in_step<E: Copy>(name: Str, pieces: Int, work: concurrent fn(Int) fails E) {
  small = time_of(() => work(pieces / 16))
  expect_within(name, small * 16 * 4, () => work(pieces))
}
