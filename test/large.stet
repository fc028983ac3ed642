// Downloads 64 GiB, as 262,144 pieces and 4 million blocks, from swarms of several awkward shapes.
// It prints how long the decisions took. slow/large_with_clock.stet runs every shape with a clock.

import random
import swarm { Block, Download, Layout, Options, Peer }
import ./network { Network }

const piece_size = 256 << 10
const piece_count = 1 << 18

pub type Shape =
  | seeds     // 200 peers have everything.
  | halves    // 200 peers have a random half each.
  | slivers   // 200 peers have a random fiftieth each.
  | lopsided  // 200 peers have the same half, so the rarest pieces are the ones they lack.
  | crowd     // 2,000 peers have one piece each, and then sit idle.
  | churn     // 200 peers have a random half each, and they keep refusing, timing out and pausing.

fn offers_of(shape: Shape, edit rng: random.Rng) -> List<Int> {
  if shape is :crowd { return [rng.below(piece_count)] }

  var pieces = List<Int>()
  for piece in 0..piece_count {
    is_offered = match shape {
      :seeds | :crowd => true
      :halves | :churn => rng.below(2) == 0
      :slivers => rng.below(50) == 0
      :lopsided => piece % 2 == 0
    }

    if is_offered { pieces.push(piece) }
  }

  pieces
}

pub fn run(shape: Shape, has_clock: Bool) {
  var rng = random.new(1)
  layout = Layout.new(piece_count * piece_size, piece_size)
  var download = Download.new(layout, 1, Options { has_clock })
  download.offered_all(Peer(0))
  for number in 1..=if shape is :crowd { 2000 } else { 200 } {
    download.offered(Peer(number), offers_of(shape, edit rng))
  }

  start = Clock.monotonic()
  var network = Network.new(layout), stored = 0, wasted = 0
  while network.next_request(edit download) is some((peer, block)) {
    // At 50 blocks a millisecond, 200 peers are fast enough to have full queues.
    now = stored / 50
    download.set_time(now)
    if download.deadline() is some(deadline) and deadline <= now { panic("a timer is overdue") }

    if shape is :churn and peer != 0 and rng.below(200) == 0 {
      upset(edit download, peer, block, rng.below(3))
    } else if download.received(peer, block) {
      stored += 1
    } else {
      wasted += 1
    }
  }

  if network.hold_count > 0 { panic("every peer is honest") }
  if not download.is_done() or stored != piece_count * 16 { panic("the download went wrong") }
  if shape is not :churn and wasted > 32 { panic("more than the final few blocks came twice") }
  took = Clock.monotonic() - start
  name = if has_clock { "{shape.name} with a clock" } else { "{shape.name}" }
  Console.print("{name}: {took.ms()} ms, or {took.micros() * 1000 / stored} ns a block")
}

fn upset(edit download: Download, peer: Peer, block: Block, how: Int) {
  match how {
    0 => download.refused(peer, block)
    1 => download.timed_out(peer, block)
    else => {
      download.paused(peer)
      download.unpaused(peer)
    }
  }
}

fn main() {
  for shape in Shape.all { run(shape, has_clock: false) }
  run(:seeds, has_clock: true)
}
