// An honest peer has to get its pieces finished, whatever the troublemakers of sieges.tests do.

import random
import swarm { Layout, Options }
import ./sieges { Manner, Plan, Siege, Trick, honest, round_length, some_manner }

// Each size is drawn between the two that are given. The test runs with the clock and without.
fn some_plan(edit rng: random.Rng, file: (Int, Int), piece: (Int, Int)) -> Plan {
  layout = Layout.new(rng.between(file.0, file.1), rng.between(piece.0, piece.1), 1)
  Plan.draw(edit rng, layout, has_clock: each(false, true))
}

fn dawdling(rounds: Size) -> List<Manner> { List.filled(rounds, Manner.dawdles) }

test "no one trick keeps an honest peer from finishing a piece" {
  // A second piece, which the honest peer lacks, lets a troublemaker look busy.
  var siege = Siege.new(Plan {
    layout: Layout.new(each(2, 4), 2, 1),
    options: Options { queue_size: 1, endgame_blocks: each(0, 32) },
    honest_pieces: [0],
  })

  trick = each(Trick.all)
  tricks: List<Trick> = if each(false, true) { [:lie, trick] } else { [trick] }
  count = each(1..=3)
  honest_at = each(0, count)
  for at in 0..=count {
    if at == honest_at { siege.offer_honestly() } else { siege.add_troublemaker(tricks) }
  }

  siege.play(rounds: each(0, 1, 5), :times_out)
  siege.expect_to_finish(despite: dawdling(each(0, 2)), rounds: 200)
}

test "no mix of tricks keeps a slow honest peer from finishing its pieces" {
  var rng = random.new(each(0..2000))
  var plan = some_plan(edit rng, file: (1, 10), piece: (1, 4))
  plan.options.endgame_copies = rng.between(1, 3)

  var siege = Siege.new(plan)
  siege.gather(edit rng)
  siege.play(rounds: rng.between(0, if plan.options.has_clock { 8 } else { 4 }), :times_out)
  siege.expect_to_finish(despite: dawdling(rng.between(0, 2)), rounds: 200)
}

test "an honest peer finishes its pieces, however many setbacks it has" {
  var rng = random.new(each(0..2000))
  var plan = some_plan(edit rng, file: (2, 16), piece: (2, 8))
  plan.absence = rng.between(0, 2)

  var siege = Siege.new(plan)
  siege.gather(edit rng)
  manners = List.filled_by(rng.between(1, 3), _ => some_manner(edit rng))
  siege.expect_to_finish(despite: manners, rounds: 1000)
}

test "an honest peer that has timed out finishes, whoever pauses while they wait" {
  var rng = random.new(each(0..500))
  var siege = Siege.new(some_plan(edit rng, file: (1, 16), piece: (1, 8)))
  for _ in 0..rng.between(0, 8) { siege.add_troublemaker([:stay_silent]) }
  siege.gather(edit rng)
  siege.draw_fidgets(edit rng)

  siege.play(rounds: rng.between(1, 10), :times_out)
  manners = List.filled_by(rng.between(0, 3), _ => some_manner(edit rng))
  siege.expect_to_finish(despite: manners, rounds: 10_000)
}

// Here several pieces are often held for the honest peer at once, and its setbacks can keep it on
// the others for a long time. So holders get long enough for those to be waited out.
test "an honest peer finishes its pieces, whatever blocks the others send unasked" {
  var rng = random.new(each(0..1000))
  var plan = some_plan(edit rng, file: (2, 16), piece: (2, 8))
  plan.absence = rng.between(0, 2)
  plan.patience = 60
  plan.options.hold_timeout = plan.patience * round_length

  var siege = Siege.new(plan)
  siege.gather(edit rng)
  siege.draw_pushes(edit rng)
  manners = List.filled_by(rng.between(0, 3), _ => some_manner(edit rng))
  siege.expect_to_finish(despite: manners, rounds: 100 * plan.patience)
}

// The last piece is short and only the liars have it, so that's where they're exposed.
test "an honest peer finishes its pieces, though new liars keep racing it for its blocks" {
  var rng = random.new(each(0..500))
  pieces = rng.between(1, 3)
  blocks_each = rng.between(2, 5)
  layout = Layout.new(pieces * blocks_each + 1, blocks_each, 1)
  var plan = Plan.draw(edit rng, layout, has_clock: each(false, true))
  plan.honest_pieces = List.filled_by(pieces, piece => piece)
  plan.options.endgame_blocks = 32
  plan.options.endgame_copies = rng.between(2, 3)
  plan.troublemaker_queue = rng.between(1, 16)

  var siege = Siege.new(plan)
  siege.download.set_queue_size(honest, rng.between(1, 3))
  siege.offer_honestly()
  for _ in 0..rng.between(1, 3) { siege.add_troublemaker([:lie_to_get_ahead]) }
  if rng.chance(0.5) { siege.draw_pushes(edit rng) }
  siege.expect_to_finish(despite: dawdling(rng.between(0, 2)), rounds: 1000)
}
