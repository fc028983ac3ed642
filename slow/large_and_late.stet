// Downloads 64 GiB from 200 peers, where each block comes from a peer that isn't being asked for
// it, and so cancels a request. It prints how long the decisions took.
// Run it with `stet build slow/large_and_late.stet -o tmp/slow && tmp/slow`.

import swarm { Download, Layout, Options, Peer }
import ../test/network { Network }

const peer_count = 200

fn run(has_clock: Bool) {
  layout = Layout.new(64 << 30, 256 << 10)
  var download = Download.new(layout, 1, Options { has_clock, endgame_blocks: 0 })
  for number in 0..peer_count { download.offered_all(Peer(number)) }

  start = Clock.monotonic()
  var network = Network.new(layout), stored = 0
  while network.next_request(edit download) is some((peer, block)) {
    download.set_time(stored / 50)
    if not download.received(Peer((Int(peer) + 1) % peer_count), block) {
      panic("a block was lost")
    }

    stored += 1
  }

  if network.hold_count > 0 { panic("every peer is honest") }
  if not download.is_done() or network.cancel_count != stored { panic("the download went wrong") }
  took = Clock.monotonic() - start
  Console.print("clock {has_clock}: {took.ms()} ms, or {took.micros() * 1000 / stored} ns a block")
}

fn main() {
  for has_clock in [false, true] { run(has_clock) }
}
