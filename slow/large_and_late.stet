// Downloads 64 GiB from 200 peers, where each block comes from a peer that isn't being asked for
// it, and so cancels a request. It prints how long the decisions took.
// Run it with `stet build slow/large_and_late.stet -o tmp/slow && tmp/slow`.

import swarm { Block, Download, Layout, Options, Peer }

const peer_count = 200

fn run(has_clock: Bool) {
  layout = Layout.new(64 << 30, 256 << 10)
  var download = Download.new(layout, 1, Options { has_clock, endgame_blocks: 0 })
  for number in 0..peer_count { download.offered_all(Peer(number)) }

  start = Clock.monotonic()
  bytes = List.filled(layout.piece_size, u8(0))
  var asked = Deque<(Peer, Block)>(), stored = 0, canceled = 0
  loop {
    while download.next_action() is some(action) {
      match action {
        :request(peer, block) => asked.push_back((peer, block))
        :cancel(_, _) => canceled += 1
        :check(piece) => download.checked(piece, bytes, passed: true)
        :distrust(_) | :hold(_, _) => panic("every peer is honest")
      }
    }

    (peer, block) = asked.pop_front() else break
    download.set_time(stored / 50)
    if not download.received(Peer((Int(peer) + 1) % peer_count), block) {
      panic("a block was lost")
    }

    stored += 1
  }

  if not download.is_done() or canceled != stored { panic("the download went wrong") }
  took = Clock.monotonic() - start
  Console.print("clock {has_clock}: {took.ms()} ms, or {took.micros() * 1000 / stored} ns a block")
}

fn main() {
  for has_clock in [false, true] { run(has_clock) }
}
