// Why a search that finds nothing shows that there's nothing to find.
part of cover

spec fn item(numbers: [Int], at: Int) -> Int { numbers.get(at) else 0 }

spec fn are_positions(picks: [Int], size: Int) -> Bool {
  picks.all_distinct(at => at) and every at in picks { 0 <= at < size }
}

// No `count` of the numbers add up to more than `limit`.
spec fn is_limit_on_sums(limit: Int, numbers: [Int], count: Int) -> Bool {
  every picks: List<Int> {
    if are_positions(picks, numbers.size) and picks.size <= count {
      picks.sum(at => item(numbers, at)) <= limit
    }
  }
}

spec fn wanted(short: [Int], offer: [Int]) -> Int { wanted_in(short, offer, short.size) }

// How many of an offer's screens are wanted, in the first few meshes.
spec fn wanted_in(short: [Int], offer: [Int], meshes: Int) -> Int {
  claim if short.all(count => count >= 0) and offer.all(count => count >= 0) {
    result >= 0 and every mesh in 0..meshes { min(item(short, mesh), item(offer, mesh)) <= result }
  }

  if meshes <= 0 { return 0 }
  wanted_in(short, offer, meshes - 1) + min(item(short, meshes - 1), item(offer, meshes - 1))
}

// Each pick is worth at most the least of the largest, plus what it has over that. Only the largest
// have anything over it.
proof fn largest_limit_sums(numbers: [Int], sorted: [Int], count: Int) {
  require count >= 0 and numbers.all(number => number >= 0) and is_permutation(sorted, numbers)
  require every i in 0..sorted.size {
    every j in 0..i { sorted[j] <= sorted[i] }
  }

  claim is_limit_on_sums(sorted[max(0, numbers.size - count)..].sum(), numbers, count)

  if count > 0 {
    start = max(0, numbers.size - count)
    least = if start == 0 { 0 } else { sorted[start] }
    prove least >= 0
    excess_adds_up(sorted[start..], least)

    // So this is all that any picks can have over it.
    prove sorted.sum(number => max(0, number - least)) == sorted[start..].sum() - count * least
    prove every picks: List<Int> {
      if are_positions(picks, numbers.size) and picks.size <= count {
        picks.sum(at => item(numbers, at)) <= sorted[start..].sum()
      }
    } by {
      picks_are_within_excess(numbers, picks, least)
    }
  }
}

proof fn excess_adds_up(numbers: [Int], least: Int) {
  require every number in numbers { number >= least }
  claim numbers.sum(number => max(0, number - least)) == numbers.sum() - numbers.size * least

  if numbers.size > 0 { excess_adds_up(numbers[..numbers.size - 1], least) }
}

proof fn picks_are_within_excess(numbers: [Int], picks: [Int], least: Int) {
  require are_positions(picks, numbers.size)
  claim picks.sum(at => item(numbers, at))
    <= picks.size * least + numbers.sum(number => max(0, number - least))

  if picks.last() is some(last) {
    (rest, others) = (picks[..picks.size - 1], numbers.with_item_at(last, least))
    picks_are_within_excess(others, rest, least)
  }
}

proof fn too_little_of_one(limit: Int, short: Counts, offers: [Counts], mesh: Int, counts: [Int]) {
  require 0 <= mesh < short.size and counts.size == offers.size
  require every at, count in counts { count == offered(offers, at, mesh) }
  require is_limit_on_sums(short[mesh] - 1, counts, limit)
  claim takes_more_than(limit, short, offers, 0)
}

proof fn too_little_in_all(limit: Int, short: Counts, offers: [Counts], gains: [Int]) {
  require is_problem(short, offers) and gains.size == offers.size
  require every at, offer in offers { gains[at] == wanted(short, offer) }
  require is_limit_on_sums(short.sum() - 1, gains, limit)
  claim takes_more_than(limit, short, offers, 0)

  prove every other: List<Int> {
    if is_cover(other, short, offers) { other.size > limit }
  } by {
    cover_gains_enough(other, short, offers, short.size)
  }
}

spec fn wanted_of(short: [Int], offers: [Counts], at: Int, meshes: Int) -> Int {
  if 0 <= at < offers.size { wanted_in(short, offers[at], meshes) } else { 0 }
}

proof fn cover_gains_enough(chosen: [Int], short: Counts, offers: [Counts], meshes: Int) {
  require is_problem(short, offers)
    and is_cover(chosen, short, offers)
    and 0 <= meshes <= short.size
  claim short[..meshes].sum() <= chosen.sum(at => wanted_of(short, offers, at, meshes))

  if meshes > 0 {
    cover_gains_enough(chosen, short, offers, meshes - 1)
    mesh_adds_its_gain(chosen, short, offers, meshes - 1, meshes)
  }
}

proof fn mesh_adds_its_gain(chosen: [Int], short: Counts, offers: [Counts], mesh: Int, next: Int) {
  require is_problem(short, offers) and 0 <= mesh < short.size and next == mesh + 1
  claim chosen.sum(at => offered(offers, at, mesh)) >= 0
  claim chosen.sum(at => wanted_of(short, offers, at, next))
    >= chosen.sum(at => wanted_of(short, offers, at, mesh))
      + min(short[mesh], chosen.sum(at => offered(offers, at, mesh)))

  if chosen.size > 0 {
    mesh_adds_its_gain(chosen[..chosen.size - 1], short, offers, mesh, next)
  }
}

proof fn offer_is_taken_or_not(
  limit: Int,
  short: Counts,
  offers: [Counts],
  from: Int,
  left: Counts,
) {
  require left.size == short.size and is_problem(short, offers)
  require every mesh, count in left { count <= max(0, short[mesh] - offered(offers, from, mesh)) }
  claim if takes_more_than(limit, short, offers, from + 1)
      and takes_more_than(limit - 1, left, offers, from + 1) {
    takes_more_than(limit, short, offers, from)
  }

  if takes_more_than(limit - 1, left, offers, from + 1) {
    prove every other: List<Int> {
      if is_cover(other, short, offers) and other.all(at => at >= from) and other.has(from) {
        other.size > limit
      }
    } by {
      rest_covers_what_is_left(other, limit, short, offers, from, left)
    }
  }
}

proof fn rest_covers_what_is_left(
  chosen: [Int],
  limit: Int,
  short: Counts,
  offers: [Counts],
  from: Int,
  left: Counts,
) {
  require left.size == short.size and is_problem(short, offers)
  require every mesh, count in left { count <= max(0, short[mesh] - offered(offers, from, mesh)) }
  require takes_more_than(limit - 1, left, offers, from + 1)
  require is_cover(chosen, short, offers) and chosen.all(at => at >= from) and chosen.has(from)
  claim chosen.size > limit

  if chosen.find(from) is some(place) {
    rest = chosen.without(place)
    prove every mesh, count in left { count <= rest.sum(at => offered(offers, at, mesh)) }
  }
}

proof fn useless_offer_is_no_help(limit: Int, short: Counts, offers: [Counts], from: Int) {
  require is_problem(short, offers) and 0 <= from < offers.size and wanted(short, offers[from]) == 0
  claim if takes_more_than(limit, short, offers, from + 1) {
    takes_more_than(limit, short, offers, from)
  }

  offer_is_taken_or_not(limit, short, offers, from, short)
}

proof fn start_is_no_matter(limit: Int, short: Counts, offers: [Counts], from: Int) {
  require 0 <= from <= offers.size and takes_more_than(limit, short, offers[from..], 0)
  claim takes_more_than(limit, short, offers, from)

  prove every other: List<Int> {
    if is_cover(other, short, offers) and other.all(at => at >= from) { other.size > limit }
  } by {
    cover_moves(other, other.map(at => at - from), short, offers, offers[from..])
  }
}

proof fn order_is_no_matter(
  limit: Int,
  short: Counts,
  offers: [Counts],
  order: [Int],
  rising: [Counts],
) {
  require order.size == rising.size and every at in 0..offers.size { order.has(at) }
  require every place, at in order { 0 <= at < offers.size and rising[place] == offers[at] }
  require takes_more_than(limit, short, rising, 0)
  claim takes_more_than(limit, short, offers, 0)

  prove every other: List<Int> {
    if is_cover(other, short, offers) { other.size > limit }
  } by {
    moved = other.map(at => place_of(at, order))
    prove are_positions(moved, rising.size)

    // The same offers, in their new places, are a cover of the same size.
    cover_moves(other, moved, short, offers, rising)
  }
}

spec fn place_of(at: Int, order: [Int]) -> Int {
  claim if order.has(at) { 0 <= result < order.size and order[result] == at }

  order.find(at) else 0
}

proof fn cover_moves(
  chosen: [Int],
  moved: [Int],
  short: Counts,
  offers: [Counts],
  others: [Counts],
) {
  require is_cover(chosen, short, offers)
    and moved.size == chosen.size
    and are_positions(moved, others.size)
  require every i, at in chosen { others[moved[i]] == offers[at] }
  claim is_cover(moved, short, others)
}
