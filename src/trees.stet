// Every shape that a small tree can have, for when Huffman's won't do. A tree is given as the route
// to each leaf, with the shortest first, and a list of weights has the heaviest first.
part proofs/trees

import ../share/route { Route, Side, forks_at, has_no_dead_end, part_ways }
import ../share/wording { max_choices }
import ./huffman { all_part_ways, total_presses }

type Tree = List<Route>

// The trees with each number of leaves. There are only 159 with twelve.
type Catalog { trees: List<List<Tree>> }
  claim @trees.size == max_choices + 1
  claim every leaves, trees in @trees { are_trees(trees, leaves) and is_complete(trees, leaves) }

const catalog = Catalog()

fn Catalog.new() -> Catalog {
  var trees: List<List<Tree>> = [[], [[[]]]]
  prove is_complete(trees[0], 0), is_complete(trees[1], 1)
  for leaves in 1..max_choices {
    invariant trees.size == leaves + 1
      and every n, found in trees { are_trees(found, n) and is_complete(found, n) }

    trees.push(grown(trees[leaves], leaves))
  }

  Catalog { trees }
}

// The trees that are made by splitting one leaf of one of these.
fn grown(smaller: [Tree], leaves: Size) -> List<Tree> {
  proved require leaves > 0 and are_trees(smaller, leaves) and is_complete(smaller, leaves)
  claim are_trees(result, leaves + 1) and is_complete(result, leaves + 1)

  var trees = List<Tree>()
  for at, tree in smaller {
    invariant are_trees(trees, leaves + 1)
    invariant every done in smaller[..at] { has_splits(trees, done, leaves) }

    for place in 0..leaves {
      invariant are_trees(trees, leaves + 1) and has_splits(trees, tree, place)
      invariant every done in smaller[..at] { has_splits(trees, done, leaves) }

      if not can_split(tree, place) { continue }
      larger = split(tree, place)
      proof splitting_keeps_a_tree(tree, place, larger)
      if not trees.has(larger) { trees.push(larger) }
    }
  }

  proof growing_misses_nothing(smaller, trees, leaves)
  trees
}

// Only the last leaf of a length can be split, or the shortest wouldn't stay first.
fn can_split(tree: [Route], place: Size) -> Bool {
  place + 1 == tree.size or tree[place].size < tree[place + 1].size
}

fn split(tree: [Route], place: Size) -> Tree {
  tree[..place] + [tree[place] + [:left], tree[place] + [:right]] + tree[place + 1..]
}

// Returns the tree that takes the fewest presses in all, of those where the leaf at `index` takes
// at most `limit`. At each fork, the heavier half is on the `easier` side.
pub fn routes_within(weights: [Int], index: Size, limit: Int, easier: Side) -> List<Route> {
  proved require index < weights.size <= max_choices and limit >= 4
  proved require every weight in weights { weight >= 0 }
  claim result.size == weights.size and is_tree(result) and result[index].size <= limit
  claim is_cheapest_within(weights, result, index, limit)

  proof one_is_even(catalog.trees[weights.size], weights.size)

  // Among equals, the one with the shortest routes keeps unused leaves evenly spread.
  best = catalog.trees[weights.size]
      .filter(tree => tree[index].size <= limit)
      .min_by(tree => (presses_in(weights, tree), tree.sum(route => route.size)))
    else panic("an even tree is within the limit")

  routes = best.map(route => turned(route, weights, best, easier))
  proof turning_keeps_a_tree(best, weights, easier, routes)
  proof shorter_is_cheaper(weights, routes, best)
  proof cheapest_beats_any_rival(catalog.trees[weights.size], weights, routes, index, limit)
  routes
}

// Swaps the two sides of each fork whose heavier half isn't on the easier one.
fn turned(route: [Side], weights: [Int], tree: [Route], easier: Side) -> Route {
  List.filled_by(route.size, step => {
    if route[step] == heavier_side(weights, tree, route[..step]) { easier } else { easier.other() }
  })
}

fn presses_in(weights: [Int], tree: [Route]) -> Int {
  proved require weights.size == tree.size
  claim result == total_presses(weights, tree)

  var presses = 0
  for i, route in tree {
    invariant presses + total_presses(weights[i..], tree[i..]) == total_presses(weights, tree)

    presses += weights[i] * route.size
  }

  presses
}

// A tie goes to the left, which has the earlier leaves.
fn heavier_side(weights: [Int], tree: [Route], fork: [Side]) -> Side {
  var lead = 0
  for i, route in tree {
    if route.starts_with(fork + [:left]) { lead += weights[i] }
    if route.starts_with(fork + [:right]) { lead -= weights[i] }
  }

  if lead >= 0 { :left } else { :right }
}

pub spec fn is_tree(routes: [Route]) -> Bool {
  opaque
  all_part_ways(routes) and has_no_dead_end(routes) and is_shortest_first(routes)
}

pub spec fn is_shortest_first(routes: [Route]) -> Bool {
  every j in 0..routes.size {
    every i in 0..j { routes[i].size <= routes[j].size }
  }
}

spec fn are_trees(trees: [Tree], leaves: Int) -> Bool {
  every tree in trees { tree.size == leaves and is_tree(tree) }
}

// However else that many leaves are arranged, one of these trees has no route that's longer.
spec fn is_complete(trees: [Tree], leaves: Int) -> Bool {
  opaque
  every rival: List<Route> {
    if 0 < rival.size == leaves and is_rival(rival) {
      any tree in trees { is_no_longer(tree, rival) }
    }
  }
}

// A rival may have a dead end, but no leaf in it may overtake an earlier one.
spec fn is_rival(routes: [Route]) -> Bool { all_part_ways(routes) and is_shortest_first(routes) }

spec fn is_no_longer(routes: [Route], rival: [Route]) -> Bool {
  routes.size == rival.size and every i in 0..rival.size { routes[i].size <= rival[i].size }
}

pub spec fn is_cheapest_within(weights: [Int], routes: [Route], index: Size, limit: Int) -> Bool {
  opaque
  every rival: List<Route> {
    if index < rival.size == weights.size and is_rival(rival) and rival[index].size <= limit {
      total_presses(weights, routes) <= total_presses(weights, rival)
    }
  }
}
