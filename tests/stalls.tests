// An honest peer has to get its pieces finished, whatever the troublemakers of sieges.tests do.

import random
import swarm { Layout, Options }
import ./sieges { Manner, Siege, Trick, honest, round_length, some_clock, some_manner }

test "no one trick keeps an honest peer from finishing a piece" {
  // A second piece, which the honest peer lacks, lets a troublemaker look busy.
  layout = Layout.new(each(2, 4), 2, 1)
  var siege = Siege.new(layout, 1, 0, Options { queue_size: 1, endgame_blocks: each(0, 32) })
  trick = each(Trick.all)
  tricks: List<Trick> = if each(false, true) { [:lie, trick] } else { [trick] }
  count = each(1..=3)
  honest_at = each(0, count)
  for at in 0..=count {
    if at == honest_at {
      siege.download.offered(honest, [0])
    } else {
      siege.add_troublemaker(tricks)
    }
  }

  siege.expect_to_finish(late_rounds: each(0, 1, 5), pace: each(1, 3))
}

test "no mix of tricks keeps an honest peer from finishing its pieces" {
  seed = each(0..2000)
  var rng = random.new(seed)
  layout = Layout.new(rng.between(1, 10), rng.between(1, 4), 1)
  var siege = Siege.new(layout, rng.between(1, layout.piece_count()), seed, Options {
    queue_size: rng.between(1, 3),
    endgame_blocks: rng.between(0, 4),
    endgame_copies: rng.between(1, 3),
  })

  siege.gather(edit rng)
  siege.expect_to_finish(late_rounds: rng.between(0, 4), pace: rng.between(1, 3))
}

test "an honest peer finishes its pieces, however many setbacks it has" {
  seed = each(0..2000)
  var rng = random.new(seed)
  layout = Layout.new(rng.between(2, 16), rng.between(2, 8), 1)
  var siege = Siege.new(layout, rng.between(1, layout.piece_count()), seed, Options {
    queue_size: rng.between(1, 3),
    endgame_blocks: rng.between(0, 4),
  })

  siege.absence = rng.between(0, 2)
  siege.gather(edit rng)
  manners = List.filled_by(rng.between(1, 3), _ => some_manner(edit rng))
  siege.expect_to_finish_despite(manners + [Manner.delivers])
}

test "with only the clock for timers, no mix of tricks keeps a slow honest peer from finishing" {
  seed = each(0..1000)
  var rng = random.new(seed)
  layout = Layout.new(rng.between(1, 10), rng.between(1, 4), 1)
  var siege = Siege.new(layout, rng.between(1, layout.piece_count()), seed, some_clock(edit rng))
  siege.gather(edit rng)
  siege.expect_to_finish(late_rounds: rng.between(0, 8), pace: rng.between(1, 3))
}

test "with only the clock for timers, an honest peer finishes however many setbacks it has" {
  seed = each(0..2000)
  var rng = random.new(seed)
  layout = Layout.new(rng.between(2, 16), rng.between(2, 8), 1)
  var siege = Siege.new(layout, rng.between(1, layout.piece_count()), seed, some_clock(edit rng))
  siege.absence = rng.between(0, 2)
  siege.gather(edit rng)
  manners = List.filled_by(rng.between(1, 3), _ => some_manner(edit rng))
  siege.expect_to_finish_despite(manners + [Manner.delivers])
}

test "an honest peer that has timed out finishes, whoever pauses while they wait" {
  seed = each(0..500)
  var rng = random.new(seed)
  layout = Layout.new(rng.between(1, 16), rng.between(1, 8), 1)
  var siege = Siege.new(layout, rng.between(1, layout.piece_count()), seed, Options {
    ..some_clock(edit rng),
    has_clock: each(true, false),
    queue_size: rng.between(1, 3),
  })

  for _ in 0..rng.between(0, 8) { siege.add_troublemaker([:stay_silent]) }
  siege.gather(edit rng)
  siege.fidget_periods[honest] = rng.between(1, 10)
  for one in copy siege.troublemakers {
    if rng.chance(0.3) { siege.fidget_periods[one.peer] = rng.between(1, 10) }
  }

  for _ in 0..rng.between(1, 10) { siege.play_round(:times_out) }
  manners = List.filled_by(rng.between(0, 3), _ => some_manner(edit rng))
  siege.expect_to_finish_despite(manners + [Manner.delivers], rounds: 10_000)
}

// Here several pieces are often held for the honest peer at once, and its setbacks can keep it on
// the others for a long time. So holders get long enough for those to be waited out.
test "an honest peer finishes its pieces, whatever blocks the others send unasked" {
  seed = each(0..1000)
  var rng = random.new(seed)
  layout = Layout.new(rng.between(2, 16), rng.between(2, 8), 1)
  patience = 60
  var siege = Siege.new(layout, rng.between(1, layout.piece_count()), seed, Options {
    ..some_clock(edit rng),
    has_clock: each(true, false),
    queue_size: rng.between(1, 3),
    hold_timeout: patience * round_length,
  })

  siege.patience = patience
  siege.absence = rng.between(0, 2)
  siege.gather(edit rng)
  siege.draw_pushes(edit rng)
  manners = List.filled_by(rng.between(0, 3), _ => some_manner(edit rng))
  siege.expect_to_finish_despite(manners + [Manner.delivers], rounds: 100 * patience)
}

// The last piece is short and only the liars have it, so that's where they're exposed.
test "an honest peer finishes its pieces, though new liars keep racing it for its blocks" {
  seed = each(0..500)
  var rng = random.new(seed)
  pieces = rng.between(1, 3)
  blocks_each = rng.between(2, 5)
  layout = Layout.new(pieces * blocks_each + 1, blocks_each, 1)
  var siege = Siege.new(layout, pieces, seed, Options {
    ..some_clock(edit rng),
    has_clock: each(true, false),
    endgame_blocks: 32,
    endgame_copies: rng.between(2, 3),
  })

  siege.download.set_queue_size(honest, rng.between(1, 3))
  siege.download.offered(honest, siege.honest_pieces)
  siege.troublemaker_queue = rng.between(1, 16)
  for _ in 0..rng.between(1, 3) { siege.add_troublemaker([:lie_to_get_ahead]) }
  if rng.chance(0.5) { siege.draw_pushes(edit rng) }

  manners = List.filled(rng.between(0, 2), Manner.dawdles)
  siege.expect_to_finish_despite(manners + [Manner.delivers])
}
