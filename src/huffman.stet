// Huffman's algorithm. The tree is given as the route from its root to each leaf.
part proofs/huffman

import ../share/route { Route, Side, forks_at, has_no_dead_end, part_ways }

// Returns a route for each weight. The two lightest are joined under one fork, which then stands in
// for both, until only the root is left. At each fork, the heavier half is on the `easier` side.
pub fn routes_for(weights: [Int], easier: Side) -> List<Route> {
  proved require not weights.is_empty() and is_rising(weights)
  claim terminates
  claim result.size == weights.size
  claim all_part_ways(result)
  claim has_no_dead_end(result)

  // No tree takes fewer than this, as `no_tree_is_cheaper` shows.
  claim total_presses(weights, result) == least_presses(weights)
  claim every j in 0..result.size {
    every i in 0..j { result[j].size <= result[i].size }
  }

  // The claim above rests on this one. A fork never ends up so far above the lighter weights that
  // its two leaves would overtake them.
  claim every i in 2..weights.size {
    if weights[i] <= weights[0] + weights[1] { result[0].size <= result[i].size + 1 }
  }

  claim if weights.size > 1 { result[0].size == result[1].size }

  if weights.size == 1 { return [[]] }

  // The fork goes after its equals, which keeps choices that she has never picked evenly spread.
  joined = weights[0] + weights[1]
  var rest: List<Int> = weights[2..]
  place = rest.partition_point(weight => weight <= joined)
  rest.insert(place, joined)
  prove place == fork_place(weights)

  // allow(deep-input): there's one call for each reply, or for each person in the household.
  var routes = routes_for(rest, easier)
  spec shorter = routes
  fork = routes.remove(place)
  split: List<Route> = [fork + [easier.other()], fork + [easier]] + routes
  proof splitting_costs_a_press(weights, shorter, split)
  proof splitting_leaves_no_dead_end(shorter, place, split)
  split
}

pub spec fn is_rising(weights: [Int]) -> Bool {
  every j in 0..weights.size {
    every i in 0..=j { 0 <= weights[i] <= weights[j] }
  }
}

pub spec fn all_part_ways(routes: [Route]) -> Bool {
  every i in 0..routes.size {
    every j in 0..routes.size { i == j or part_ways(routes[i], routes[j]) }
  }
}

pub spec fn takes_fewest_presses(weights: [Int], routes: [Route]) -> Bool {
  opaque
  every rival: List<Route> {
    if rival.size == weights.size and all_part_ways(rival) {
      total_presses(weights, routes) <= total_presses(weights, rival)
    }
  }
}

// The presses that it takes to follow each route as many times as its weight.
pub spec fn total_presses(weights: [Int], routes: [Route]) -> Int {
  if weights.is_empty() or routes.is_empty() { return 0 }
  weights[0] * routes[0].size + total_presses(weights[1..], routes[1..])
}

// Each fork costs a press for all of the weight that's under it.
pub spec fn least_presses(weights: [Int]) -> Int {
  decreases weights.size

  if weights.size < 2 { 0 } else { weights[0] + weights[1] + least_presses(after_join(weights)) }
}

spec fn after_join(weights: [Int]) -> [Int] {
  require weights.size >= 2
  claim result.size == weights.size - 1

  (rest, place) = (weights[2..], fork_place(weights))
  rest[..place] + [weights[0] + weights[1]] + rest[place..]
}

spec fn fork_place(weights: [Int]) -> Int {
  require weights.size >= 2
  claim 0 <= result <= weights.size - 2

  weights[2..].find_where(weight => weight > weights[0] + weights[1]) else (weights.size - 2)
}
