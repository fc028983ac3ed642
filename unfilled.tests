// The pieces straddle three rows.
const pieces: [Size] = [0, 1, 2, 63, 64, 65, 129]

type Pick = Int where 0 <= it < 7
type Rank = Int where 0 <= it < 3
type Step = put(Pick, Rank, Rank) | remove(Pick)

test "it finds a piece that's as urgent as a plain search does" (steps: List<Step>, odd_out: Pick) {
  var unfilled = Unfilled.new(), plain = Map<Size, Urgency>()
  for step in steps {
    match step {
      :put(at, major, minor) => {
        unfilled.put(pieces[at], (major, minor))
        plain[pieces[at]] = (major, minor)
      }
      :remove(at) => {
        unfilled.remove(pieces[at])
        plain.swap_remove(pieces[at])
      }
    }

    // One piece is narrowed away, and another isn't accepted.
    hidden = pieces[odd_out]
    for refused in pieces {
      choices = plain.filter((piece, _) => piece != hidden and piece != refused)
      found = unfilled.most_urgent(
        none,
        (row, bits) => if row == hidden / 64 { bits & ~(u64(1) << (hidden % 64)) } else { bits },
        piece => piece != refused,
      )

      expect found.map(((piece, _)) => choices[piece]) == choices.values().min()
    }
  }
}
