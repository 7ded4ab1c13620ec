// Every shape that a small tree can have, for when Huffman's won't do. A tree is given as the route
// to each leaf, with the shortest first, and a list of weights has the heaviest first.
part proofs/trees

import ../share/route { Route, Side, forks_at, has_no_dead_end, part_ways }
import ../share/wording { max_choices }
import ./huffman { all_part_ways, total_presses }

type Tree = List<Route>

// The trees with each number of leaves. There are only 159 with twelve.
type Catalog { trees: List<List<Tree>> }
  claim @trees.size == max_choices + 1
  claim every leaves, trees in @trees { are_trees(trees, leaves) }

const catalog = Catalog()

fn Catalog.new() -> Catalog {
  var trees: List<List<Tree>> = [[], [[[]]]]
  for leaves in 1..max_choices {
    invariant trees.size == leaves + 1 and every n, found in trees { are_trees(found, n) }

    trees.push(grown(trees[leaves], leaves))
  }

  Catalog { trees }
}

// The trees that are made by splitting one leaf of one of these.
fn grown(smaller: [Tree], leaves: Size) -> List<Tree> {
  proved require are_trees(smaller, leaves)
  claim are_trees(result, leaves + 1)

  var trees = List<Tree>()
  for tree in smaller {
    invariant are_trees(trees, leaves + 1)

    for place in 0..leaves {
      invariant are_trees(trees, leaves + 1)

      if not can_split(tree, place) { continue }
      larger = split(tree, place)
      proof splitting_keeps_a_tree(tree, place, larger)
      if not trees.has(larger) { trees.push(larger) }
    }
  }

  trees
}

// Only the last leaf of a length can be split, or the shortest wouldn't stay first.
fn can_split(tree: [Route], place: Size) -> Bool {
  place + 1 == tree.size or tree[place].size < tree[place + 1].size
}

fn split(tree: [Route], place: Size) -> Tree {
  tree[..place] + [tree[place] + [:left], tree[place] + [:right]] + tree[place + 1..]
}

// Returns the tree that takes the fewest presses in all, of those where the leaf at `index` takes
// at most `limit`. At each fork, the heavier half is on the `easier` side.
pub fn routes_within(weights: [Int], index: Size, limit: Int, easier: Side) -> List<Route> {
  proved require index < weights.size <= max_choices and limit >= 4
  claim result.size == weights.size and is_tree(result) and result[index].size <= limit

  // Among equals, the one with the shortest routes keeps unused leaves evenly spread.
  best = catalog.trees[weights.size]
      .filter(tree => tree[index].size <= limit)
      .min_by(tree => (presses_in(weights, tree), tree.sum(route => route.size)))
    else panic("an even tree is within the limit")

  routes = best.map(route => turned(route, weights, best, easier))
  proof turning_keeps_a_tree(best, weights, easier, routes)
  routes
}

// Swaps the two sides of each fork whose heavier half isn't on the easier one.
fn turned(route: [Side], weights: [Int], tree: [Route], easier: Side) -> Route {
  List.filled_by(route.size, step => {
    if route[step] == heavier_side(weights, tree, route[..step]) { easier } else { easier.other() }
  })
}

fn presses_in(weights: [Int], tree: [Route]) -> Int {
  var presses = 0
  for i, route in tree { presses += weights[i] * route.size }
  presses
}

// A tie goes to the left, which has the earlier leaves.
fn heavier_side(weights: [Int], tree: [Route], fork: [Side]) -> Side {
  var lead = 0
  for i, route in tree {
    if route.starts_with(fork + [:left]) { lead += weights[i] }
    if route.starts_with(fork + [:right]) { lead -= weights[i] }
  }

  if lead >= 0 { :left } else { :right }
}

pub spec fn is_tree(routes: [Route]) -> Bool {
  opaque
  all_part_ways(routes) and has_no_dead_end(routes) and is_shortest_first(routes)
}

pub spec fn is_shortest_first(routes: [Route]) -> Bool {
  every j in 0..routes.size {
    every i in 0..j { routes[i].size <= routes[j].size }
  }
}

spec fn are_trees(trees: [Tree], leaves: Int) -> Bool {
  every tree in trees { tree.size == leaves and is_tree(tree) }
}
