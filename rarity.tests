// The pieces straddle three words of a bit set.
const pieces: [Size] = [0, 1, 63, 64, 65, 129]

type Pick = Int where 0 <= it < 6
type Who = Int where 0 <= it < 3
type Step = offer(Who, Pick) | withdraw(Who, Pick) | leave(Who) | start(Pick) | put_back(Pick)

test "it finds a piece that's as rare as a plain search does" (steps: List<Step>, seed: Int) {
  var rarity = Rarity.new(130, seed), started = Set<Size>()
  var offers = List.filled(3, BitSet.new())
  for step in steps {
    match step {
      :offer(who, at) => if offers[who].add(pieces[at]) { rarity.add_offer(Peer(who), pieces[at]) }
      :withdraw(who, at) => if offers[who].remove(pieces[at]) { rarity.remove_offers([pieces[at]]) }
      :leave(who) => {
        rarity.remove_offers(replace(edit offers[who], BitSet.new()).list())
        rarity.drop_floor(Peer(who))
      }
      :start(at) => {
        started.add(pieces[at])
        rarity.mark_started(pieces[at])
      }
      :put_back(at) => {
        started.swap_remove(pieces[at])
        offered_by = [0, 1, 2].filter(who => offers[who].has(pieces[at])).map(who => Peer(who))
        rarity.mark_unstarted(pieces[at], offered_by)
      }
    }

    for who, mine in offers {
      choices = mine.list().filter(piece => not started.has(piece))
      fewest = choices.map(piece => offers.count(theirs => theirs.has(piece))).min()
      found = rarity.rarest(Peer(who), mine)
      expect found.map(piece => offers.count(theirs => theirs.has(piece))) == fewest
      if found is some(piece) { expect choices.has(piece) }
    }
  }
}

test "any of the pieces that tie can be chosen" {
  all = BitSet.new().complement(70)
  var chosen = Set<Size>()
  for seed in 0..1000 {
    var rarity = Rarity.new(70, seed)
    for piece in 0..70 { rarity.add_offer(Peer(0), piece) }
    chosen.add(rarity.rarest(Peer(0), all) else panic("all are offered"))
  }

  expect chosen.size == 70
}
