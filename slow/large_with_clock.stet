// Runs all the downloads of test/large.stet with the clock on, which is too slow for the gate.
// Run it with `stet build slow/large_with_clock.stet -o tmp/slow && tmp/slow`.

import ../test/large { Shape }

fn main() {
  for shape in Shape.all { large.run(shape, has_clock: true) }
}
