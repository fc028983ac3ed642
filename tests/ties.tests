// Pieces that are equally rare should be equally likely, or downloaders have little to trade.

import random
import swarm { Download, Layout, Options, Peer }
import ./helpers { actions, ann, asked_of, bob }

fn numbers(from: Int, to: Int, step: Int = 1) -> List<Int> {
  List.filled_by((to - from) / step, at => from + at * step)
}

test "the seed breaks ties between the rarest pieces, even if they're next to each other" {
  rare = each(numbers(4032, 4096), numbers(0, 64), numbers(0, 4096, 128) + numbers(4064, 4096))
  common = numbers(0, 4096).filter(piece => not rare.has(piece))
  var firsts = Map<Int, Int>(), orders = Map<List<Int>, Int>()
  for seed in 0..1000 {
    var download = Download.new(Layout.new(4096, 1, 1), seed, Options { queue_size: 8 })
    download.paused(bob)
    download.offered(bob, common)
    download.offered_all(ann)
    order = asked_of(ann, actions(edit download)).map(block => block.piece)
    expect order.size == 8 and order.all(piece => rare.has(piece))
    firsts.increment(order[0])
    orders.increment(order)
  }

  expect firsts.size == 64 and firsts.all((_, count) => count <= 50)
  expect orders.all((_, count) => count <= 5)
}

// Returns some of a file's pieces, in runs of any length.
fn some_runs(edit rng: random.Rng, count: Int, piece_count: Int) -> List<Int> {
  var pieces = Set<Int>(), piece = 0
  break_chance = rng.float()
  while pieces.size < count {
    piece = if rng.chance(break_chance) { rng.below(piece_count) } else { piece + 1 }
    pieces.add(piece % piece_count)
  }

  pieces.keys()
}

// Each of `size` outcomes has to come within five standard deviations of its share.
fn expect_even(outcomes: [Int], size: Int) {
  share = F64(outcomes.size) / F64(size)
  for outcome in 0..size {
    expect (F64(outcomes.count(other => other == outcome)) - share).abs() <= 5.0 * share.sqrt()
  }
}

test "pieces that tie are equally likely at every pick, wherever they lie and whenever they came" {
  var rng = random.new(each(0..30))
  piece_count = rng.between(16, 1024)
  picks = 4
  at_once = rng.between(2, 12)
  rare = some_runs(edit rng, at_once + picks - 1, piece_count)

  // The other pieces are more common, or are as rare but Ann lacks them.
  others = numbers(0, piece_count).filter(piece => not rare.has(piece))
  common = rng.sample(others, rng.between(0, others.size))

  // These have each pick's place among the pieces that tied, for every seed.
  var places = List.filled(picks, List<Int>())
  for seed in 0..600 {
    var download = Download.new(Layout.new(piece_count, 1, 1), seed, Options { queue_size: 1 })
    download.paused(bob)
    download.offered(bob, others)
    download.offered(ann, common)

    var tied = copy rare[..at_once - 1]
    for pick in 0..picks {
      tied.push(rare[at_once - 1 + pick])
      download.offered(ann, tied)
      download.set_queue_size(ann, pick + 1)
      piece = asked_of(ann, actions(edit download))[0].piece
      place = tied.find(piece) else panic("only these are the rarest")
      places[pick].push(place)
      _ = tied.remove(place)
    }
  }

  for pick in 0..picks { expect_even(places[pick], at_once) }

  // Nor does a pick follow from the one before.
  for pick in 1..picks {
    steps = List.filled_by(600, at => (places[pick][at] - places[pick - 1][at]).floor_mod(at_once))
    expect_even(steps, at_once)
  }
}

test "the same seed and reports give the same actions" (seed: Int) {
  runs = List.filled_by(2, _ => {
    var download = Download.new(Layout.new(4096, 1, 1), seed)
    for peer in [ann, bob] { download.offered_all(peer) }
    actions(edit download)
  })

  expect runs[0] == runs[1]
}
