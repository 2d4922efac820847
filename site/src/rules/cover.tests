// The largest offer is a trap: it leaves two meshes short, and no other offer has both.
const trap: List<Counts> = [[1, 1, 0, 1, 1, 0], [1, 1, 1, 0, 0, 0], [0, 0, 0, 1, 1, 1]]

test "it beats taking the largest offer first" {
  expect fewest([1, 1, 1, 1, 1, 1], trap) == Cover { chosen: [1, 2], is_fewest: true }
}

test "a search that's cut short still covers the shortfall, and says so" {
  expect fewest([1, 1, 1, 1, 1, 1], trap, steps: 1) == Cover { chosen: [1, 2], is_fewest: false }
}

test "a tie spares the earlier offers" { expect fewest([2], [[1], [1], [1], [1]]).chosen == [2, 3] }

test "nothing is taken if nothing is short" {
  expect fewest([0], [[1]]) == Cover { chosen: [], is_fewest: true }
}

type Few = Int where 0 <= it <= 3
type Tenths = Int where 0 <= it <= 10

fn covers(chosen: [Int], short: Counts, offers: [Counts]) -> Bool {
  [0, 1, 2].all(mesh => chosen.sum(at => offers[at][mesh]) >= short[mesh])
}

test "no combination of offers is smaller" (drawn: [(Few, Few, Few); 8], shares: [Tenths; 3]) {
  offers: List<Counts> = drawn.map(((a, b, c)) => [Int(a), Int(b), Int(c)])
  short = List.filled_by(3, mesh => offers.sum(offer => offer[mesh]) * shares[mesh] / 10)
  found = fewest(short, offers)
  expect found.is_fewest and covers(found.chosen, short, offers)
  expect Set.of(found.chosen).size == found.chosen.size

  for bits in 0..256 {
    other = List.filled_by(8, at => at).filter(at => (bits >> at) & 1 == 1)
    if other.size < found.chosen.size { expect not covers(other, short, offers) }
  }
}

test "a search that's cut short still spares the earlier offers" {
  expect fewest([2], [[1], [1], [1], [1]], steps: each(1, 2)).chosen.sorted() == [2, 3]
}

test "however soon the search ends, no offer is taken needlessly, or where a later one would do" (
  drawn: [(Few, Few, Few); 8],
  shares: [Tenths; 3],
  steps: u8,
) {
  offers: List<Counts> = drawn.map(((a, b, c)) => [Int(a), Int(b), Int(c)])
  short = List.filled_by(3, mesh => offers.sum(offer => offer[mesh]) * shares[mesh] / 10)
  chosen = fewest(short, offers, steps: steps).chosen
  expect covers(chosen, short, offers)

  for taken in chosen {
    rest = chosen.filter(at => at != taken)
    expect not covers(rest, short, offers)
    for later in (taken + 1)..8 {
      if not chosen.has(later) { expect not covers(rest + [later], short, offers) }
    }
  }
}
