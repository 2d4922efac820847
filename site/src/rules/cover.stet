// Finds the fewest sets that cover a shortfall between them. Taking the largest set first can
// spoil more than are needed, so that's only the first guess, which a search then tries to beat.

part proofs/cover

// A number of screens for each mesh.
pub type Counts = List<Int>

// `chosen` has positions among the offers. `is_fewest` is false if the search was cut short.
pub data Cover { chosen: List<Int>, is_fewest: Bool }

// The problem is NP-hard, and this keeps a huge rack from freezing the page.
const usual_steps = 10_000

// Every offer has a count for each mesh, and no count is negative.
pub spec fn is_problem(short: Counts, offers: [Counts]) -> Bool {
  short.all(count => count >= 0)
    and every offer in offers { offer.size == short.size and offer.all(count => count >= 0) }
}

// The chosen offers are all different, and have enough of each mesh between them.
pub spec fn is_cover(chosen: [Int], short: Counts, offers: [Counts]) -> Bool {
  chosen.all_distinct(at => at)
    and (every at in chosen { 0 <= at < offers.size })
    and every mesh, count in short { count <= chosen.sum(at => offered(offers, at, mesh)) }
}

pub spec fn offered(offers: [Counts], at: Int, mesh: Int) -> Int {
  if 0 <= at < offers.size and 0 <= mesh < offers[at].size { offers[at][mesh] } else { 0 }
}

// Every cover that's made of the offers from `from` on has more than `limit` of them.
pub spec fn takes_more_than(limit: Int, short: Counts, offers: [Counts], from: Int) -> Bool {
  every other: List<Int> {
    if is_cover(other, short, offers) and other.all(at => at >= from) { other.size > limit }
  }
}

// Where covers tie, it spares the offers that come first.
pub fn fewest(short: Counts, offers: [Counts], steps: Int = usual_steps) -> Cover {
  require every mesh, count in short { count <= offers.sum(offer => offer[mesh]) }
  proved require is_problem(short, offers)
  claim is_cover(result.chosen, short, offers)
  claim if result.is_fewest { takes_more_than(result.chosen.size - 1, short, offers, 0) }

  var steps_left = steps
  var best = largest_first(short, offers)

  // The search spares what comes first, so it finds a small cover sooner with the small offers
  // there.
  order = List.filled_by(offers.size, at => at).sorted_by(at => gain(short, offers[at]))
  rising = order.map(at => offers[at])
  while not best.is_empty() {
    smaller = search(short, rising, 0, best.size - 1, edit steps_left) else break
    best = smaller.map(at => order[at])
  }

  is_fewest = steps_left > 0
  prove if is_fewest { takes_more_than(best.size - 1, short, offers, 0) } by {
    order_is_no_matter(best.size - 1, short, offers, order, rising)
  }

  chosen = search(short, offers, 0, best.size, edit steps_left) else best
  Cover { chosen: improved(chosen, short, offers), is_fewest }
}

// A search that runs out of steps leaves offers that could be spared. This tries them one at a
// time.
fn improved(cover: [Int], short: Counts, offers: [Counts]) -> List<Int> {
  proved require is_problem(short, offers) and is_cover(cover, short, offers)
  claim is_cover(result, short, offers) and result.size <= cover.size

  var chosen: List<Int> = cover
  loop {
    before = copy chosen
    for taken in before { chosen = sparing(taken, chosen, short, offers) else continue }
    if chosen == before { return chosen }
  }
}

// The cover without one of its offers, and with the last that will do in its place if it needs one.
fn sparing(taken: Int, chosen: [Int], short: Counts, offers: [Counts]) -> List<Int>? {
  proved require is_problem(short, offers) and is_cover(chosen, short, offers)
  claim if result is some(found) { is_cover(found, short, offers) and found.size <= chosen.size }

  var rest: List<Int> = chosen
  _ = rest.remove(try chosen.find(taken))
  left = List.filled_by(short.size, mesh => short[mesh] - rest.sum(at => offers[at][mesh]))
  if left.all(count => count <= 0) { return rest }

  used = Set.of(rest)
  for later in reverse (taken + 1)..offers.size {
    if not used.has(later) and after_taking(left, offers[later]).all(count => count == 0) {
      return rest + [later]
    }
  }

  none
}

fn largest_first(short: Counts, offers: [Counts]) -> List<Int> {
  proved require is_problem(short, offers)
  claim is_cover(result, short, offers)

  var left = short, unused = List.filled_by(offers.size, at => at), chosen = List<Int>()
  while left.sum() > 0 {
    invariant left.size == short.size and left.all(count => count >= 0)
    invariant every at in unused { 0 <= at < offers.size and not chosen.has(at) }
    invariant every mesh, count in short {
      count <= left[mesh] + chosen.sum(at => offered(offers, at, mesh))
    }

    best = unused.max_by(at => gain(left, offers[at])) else panic("the offers can't cover it")
    left = after_taking(left, offers[best])
    chosen.push(best)
    unused.retain(at => at != best)
  }

  chosen
}

// Looks for a cover that has at most `limit` of the offers from `from` on.
fn search(
  short: Counts,
  offers: [Counts],
  from: Int,
  limit: Int,
  edit steps_left: Int,
) -> List<Int>? {
  proved require is_problem(short, offers) and limit >= 0
  claim if result is some(found) {
    is_cover(found, short, offers) and found.all(at => at >= from)
  }

  claim if result is some(found) { found.size <= limit }
  claim steps_left <= old steps_left
  claim if result is none and steps_left > 0 { takes_more_than(limit, short, offers, from) }

  if short.sum() == 0 { return [] }
  if steps_left == 0 { return none }
  steps_left -= 1
  if not might_cover(short, offers[from..], limit) {
    proof start_is_no_matter(limit, short, offers, from)
    return none
  }

  if search(short, offers, from + 1, limit, edit steps_left) is some(chosen) { return chosen }
  if gain(short, offers[from]) == 0 {
    proof useless_offer_is_no_help(limit, short, offers, from)
    return none
  }

  left = after_taking(short, offers[from])
  proof offer_is_taken_or_not(limit, short, offers, from, left)
  [from] + try search(left, offers, from + 1, limit - 1, edit steps_left)
}

// False if even the best `limit` offers fall short, in all or for one mesh.
fn might_cover(short: Counts, offers: [Counts], limit: Int) -> Bool {
  proved require is_problem(short, offers) and limit >= 0
  claim result or takes_more_than(limit, short, offers, 0)
  claim if result and limit == 0 { short.sum() == 0 }

  gains = offers.map(offer => gain(short, offer))
  if sum_of_largest(gains, limit) < short.sum() {
    proof too_little_in_all(limit, short, offers, gains)
    return false
  }

  for mesh, count in short {
    if count > 0 and sum_of_largest(offers.map(offer => offer[mesh]), limit) < count {
      proof too_little_of_one(limit, short, offers, mesh, offers.map(offer => offer[mesh]))
      return false
    }
  }

  true
}

fn sum_of_largest(numbers: [Int], count: Int) -> Int {
  proved require count >= 0 and numbers.all(number => number >= 0)
  claim count > 0 or result == 0
  claim is_limit_on_sums(result, numbers, count)

  sorted = numbers.sorted()
  proof largest_limit_sums(numbers, sorted, count)
  sorted[max(0, numbers.size - count)..].sum()
}

// How many of an offer's screens are wanted.
fn gain(short: Counts, offer: Counts) -> Int {
  proved require offer.size == short.size
  claim result == wanted(short, offer)

  var total = 0
  for mesh, count in short { total += min(count, offer[mesh]) }
  total
}

fn after_taking(short: Counts, offer: Counts) -> Counts {
  List.filled_by(short.size, mesh => max(0, short[mesh] - offer[mesh]))
}
