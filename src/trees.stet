// Every shape that a small tree can have, for when Huffman's won't do. A tree is given as the route
// to each leaf, with the shortest first, and a list of weights has the heaviest first.
import ../share/route { Route, Side }
import ../share/wording { max_choices }

type Tree = List<Route>

// By the number of leaves. There are only 159 with twelve.
const all_trees: List<List<Tree>> = List.filled_by(max_choices + 1, leaves => trees_with(leaves))

// Each is made by splitting a leaf of a smaller one.
fn trees_with(leaves: Int) -> List<Tree> {
  if leaves == 0 { return [] }
  if leaves == 1 { return [[[]]] }

  var trees = List<Tree>()
  for smaller in trees_with(leaves - 1) {
    for place, fork in smaller {
      // Only the last leaf of a length can be split, or the shortest wouldn't stay first.
      if smaller.get(place + 1)?.size == fork.size { continue }
      tree: Tree = smaller[..place] + [fork + [:left], fork + [:right]] + smaller[place + 1..]
      if not trees.has(tree) { trees.push(tree) }
    }
  }

  trees
}

// Returns the tree that takes the fewest presses in all, of those where the leaf at `index` takes
// at most `limit`. At each fork, the heavier half is on the `easier` side.
pub fn routes_within(weights: [Int], index: Size, limit: Int, easier: Side) -> List<Route> {
  // Among equals, the one with the shortest routes keeps unused leaves evenly spread.
  best = all_trees[weights.size]
      .filter(tree => tree[index].size <= limit)
      .min_by(tree => (presses_in(weights, tree), tree.sum(route => route.size)))
    else panic("an even tree is within the limit")

  best.map(route => List.filled_by(route.size, step => {
    if route[step] == heavier_side(weights, best, route[..step]) { easier } else { easier.other() }
  }))
}

fn presses_in(weights: [Int], tree: [Route]) -> Int {
  var presses = 0
  for i, route in tree { presses += weights[i] * route.size }
  presses
}

// A tie goes to the left, which has the earlier leaves.
fn heavier_side(weights: [Int], tree: [Route], fork: [Side]) -> Side {
  var lead = 0
  for i, route in tree {
    if route.starts_with(fork + [:left]) { lead += weights[i] }
    if route.starts_with(fork + [:right]) { lead -= weights[i] }
  }

  if lead >= 0 { :left } else { :right }
}
