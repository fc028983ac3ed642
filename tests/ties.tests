// Pieces that are equally rare should be equally likely, or downloaders have little to trade.

import swarm { Download, Layout, Options, Peer }
import ./helpers { actions, ann, asked_of, bob }

fn numbers(from: Int, to: Int, step: Int = 1) -> List<Int> {
  List.filled_by((to - from) / step, at => from + at * step)
}

test "the seed breaks ties between the rarest pieces, even if they're next to each other" {
  rare = each(numbers(4032, 4096), numbers(0, 64), numbers(0, 4096, 128) + numbers(4064, 4096))
  common = numbers(0, 4096).filter(piece => not rare.has(piece))
  var firsts = Map<Int, Int>(), orders = Map<List<Int>, Int>()
  for seed in 0..1000 {
    var download = Download.new(Layout.new(4096, 1, 1), seed, Options { queue_size: 8 })
    download.paused(bob)
    download.offered(bob, common)
    download.offered_all(ann)
    order = asked_of(ann, actions(edit download)).map(block => block.piece)
    expect order.size == 8 and order.all(piece => rare.has(piece))
    firsts.increment(order[0])
    orders.increment(order)
  }

  expect firsts.size == 64 and firsts.all((_, count) => count <= 50)
  expect orders.all((_, count) => count <= 5)
}
