// The proofs that no tree takes fewer presses than Huffman's, and that it has no dead end.
part of huffman

// An arrangement has its heaviest weight first, and `routes_for` has it last.
pub proof fn least_is_fewest(weights: [Int], routes: [Route]) {
  require is_rising(weights.reversed()), routes.size == weights.size
  require total_presses(weights.reversed(), routes.reversed()) == least_presses(weights.reversed())
  claim takes_fewest_presses(weights, routes)

  presses_reversed(weights, routes)
  prove every rival: List<Route> {
    if rival.size == weights.size and all_part_ways(rival) {
      total_presses(weights, routes) <= total_presses(weights, rival)
    }
  } by {
    no_tree_is_cheaper(weights.reversed(), rival.reversed())
  }
}

// Any tree can be changed, at no cost, until its two lightest leaves share a fork. That's Huffman's
// first step, and what's left is a tree with one leaf fewer.
pub proof fn no_tree_is_cheaper(weights: [Int], routes: [Route]) {
  require is_rising(weights), routes.size == weights.size, all_part_ways(routes)
  decreases (weights.size, total_length(routes))
  claim least_presses(weights) <= total_presses(weights, routes)

  if weights.size < 2 { return }

  // The lightest leaf takes the longest route.
  deepest = longest(routes)
  lowered = swapped(routes, 0, deepest)
  exchange_costs_nothing(weights, routes, 0, deepest)
  fork = lowered[0][..lowered[0].size - 1]

  if range_list(1, lowered.size).first_where(i => not part_ways(fork, lowered[i]))
      is some(sibling) {
    // The next lightest takes the route beside it.
    clash_is_sibling(lowered[0], lowered[sibling])
    paired = swapped(lowered, 1, sibling)
    exchange_costs_nothing(weights, lowered, 1, sibling)

    place = fork_place(weights)
    shorter = paired[2..][..place] + [fork] + paired[2..][place..]
    joining_keeps_routes_apart(paired, fork, place)
    splitting_costs_a_press(weights, shorter, paired)
    no_tree_is_cheaper(after_join(weights), shorter)
  } else {
    // It's alone under its fork, so it can do without its last press.
    raised = lowered.with_item_at(0, fork)
    prove every i in 1..lowered.size { part_ways(fork, lowered[i]) } by {
      prove range_list(1, lowered.size)[i - 1] == i
    }

    no_tree_is_cheaper(weights, raised)
  }
}

pub spec fn total_length(routes: [Route]) -> Int {
  claim result >= 0

  routes.sum(route => route.size)
}

spec fn longest(routes: [Route]) -> Int {
  require not routes.is_empty()
  claim 0 <= result < routes.size and every route in routes { route.size <= routes[result].size }

  last = routes.size - 1
  if last == 0 { return 0 }
  earlier = longest(routes[..last])
  if routes[last].size > routes[earlier].size { last } else { earlier }
}

spec fn swapped(routes: [Route], i: Int, j: Int) -> [Route] {
  require 0 <= i <= j < routes.size

  routes.with_item_at(i, routes[j]).with_item_at(j, routes[i])
}

proof fn exchange_costs_nothing(weights: [Int], routes: [Route], i: Int, j: Int) {
  require routes.size == weights.size, 0 <= i <= j < routes.size, all_part_ways(routes)
  require weights[i] <= weights[j], routes[i].size <= routes[j].size
  claim total_presses(weights, swapped(routes, i, j)) <= total_presses(weights, routes)
  claim total_length(swapped(routes, i, j)) == total_length(routes)
  claim all_part_ways(swapped(routes, i, j))

  presses_with(weights, routes, i, routes[j])
  presses_with(weights, routes.with_item_at(i, routes[j]), j, routes[i])

  // These are the presses that the exchange saves.
  prove (weights[j] - weights[i]) * (routes[j].size - routes[i].size) >= 0
}

pub proof fn clash_is_sibling(leaf: [Side], other: [Side]) {
  require part_ways(leaf, other), other.size <= leaf.size
  require not part_ways(leaf[..leaf.size - 1], other)
  claim other.size == leaf.size and other[..other.size - 1] == leaf[..leaf.size - 1]
}

proof fn joining_keeps_routes_apart(routes: [Route], fork: [Side], place: Int) {
  require 0 <= place <= routes.size - 2, all_part_ways(routes)
  require routes[0].size == fork.size + 1, routes[0][..fork.size] == fork
  require routes[1].size == fork.size + 1, routes[1][..fork.size] == fork
  claim all_part_ways(routes[2..][..place] + [fork] + routes[2..][place..])
}

// `routes` has two leaves where `shorter` has their fork.
proof fn splitting_costs_a_press(weights: [Int], shorter: [Route], routes: [Route]) {
  require weights.size >= 2, routes.size == weights.size, shorter.size == weights.size - 1
  require shorter.without(fork_place(weights)) == routes[2..]
  require routes[0].size == shorter[fork_place(weights)].size + 1, routes[1].size == routes[0].size
  claim total_presses(weights, routes)
    == total_presses(after_join(weights), shorter) + weights[0] + weights[1]

  presses_without(after_join(weights), shorter, fork_place(weights))
}

proof fn presses_with(weights: [Int], routes: [Route], at: Int, route: [Side]) {
  require routes.size == weights.size, 0 <= at < routes.size
  claim total_presses(weights, routes.with_item_at(at, route))
    == total_presses(weights, routes) + weights[at] * (route.size - routes[at].size)
}

proof fn presses_without(weights: [Int], routes: [Route], at: Int) {
  require routes.size == weights.size, 0 <= at < routes.size
  claim total_presses(weights, routes)
    == total_presses(weights.without(at), routes.without(at)) + weights[at] * routes[at].size

  if at > 0 { presses_without(weights[1..], routes[1..], at - 1) }
}

proof fn presses_reversed(weights: [Int], routes: [Route]) {
  require routes.size == weights.size
  claim total_presses(weights.reversed(), routes.reversed()) == total_presses(weights, routes)

  if weights.is_empty() { return }
  last = weights.size - 1
  presses_reversed(weights[1..], routes[1..])
  presses_without(weights.reversed(), routes.reversed(), last)
}

proof fn splitting_leaves_no_dead_end(shorter: [Route], place: Int, routes: [Route]) {
  require 0 <= place < shorter.size, has_no_dead_end(shorter)
  require routes.size == shorter.size + 1, routes[2..] == shorter.without(place)

  spec fork = shorter[place]

  require routes[0].size == fork.size + 1, routes[1].size == fork.size + 1
  require routes[0][..fork.size] == fork, forks_at(routes[0], routes[1], fork.size)

  claim has_no_dead_end(routes)

  prove every i in 0..routes.size {
    every step in 0..routes[i].size {
      any j in 0..routes.size { forks_at(routes[i], routes[j], step) }
    }
  } by {
    // The two new leaves lead away from each other. Any other fork was there before.
    if i >= 2 or step < fork.size {
      was = if i < 2 { place } else if i - 2 < place { i - 2 } else { i - 1 }
      prove shorter[was].is_prefix_of(routes[i]), step < shorter[was].size
    }
  }
}

pub proof fn reversing_leaves_no_dead_end(routes: [Route]) {
  require has_no_dead_end(routes.reversed())
  claim has_no_dead_end(routes)

  prove every i in 0..routes.size {
    every step in 0..routes[i].size {
      any j in 0..routes.size { forks_at(routes[i], routes[j], step) }
    }
  }
}
