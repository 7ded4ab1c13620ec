// Huffman's algorithm. The tree is given as the route from its root to each leaf.
import ../share/route { Route, Side, part_ways }

// Returns a route for each weight. The two lightest are joined under one fork, which then stands in
// for both, until only the root is left. At each fork, the heavier half is on the `easier` side.
pub fn routes_for(weights: [Int], easier: Side) -> List<Route> {
  proved require not weights.is_empty() and is_rising(weights)
  claim terminates
  claim result.size == weights.size
  claim all_part_ways(result)
  claim every j in 0..result.size {
    every i in 0..j { result[j].size <= result[i].size }
  }

  // The claim above rests on this one. A fork never ends up so far above the lighter weights that
  // its two leaves would overtake them.
  claim every i in 2..weights.size {
    if weights[i] <= weights[0] + weights[1] { result[0].size <= result[i].size + 1 }
  }

  claim if weights.size > 1 { result[0].size == result[1].size }

  if weights.size == 1 { return [[]] }

  // The fork goes after its equals, which keeps choices that she has never picked evenly spread.
  joined = weights[0] + weights[1]
  var rest: List<Int> = weights[2..]
  place = rest.partition_point(weight => weight <= joined)
  rest.insert(place, joined)

  // allow(deep-input): there's one call for each reply, and a question has at most 13.
  var routes = routes_for(rest, easier)
  fork = routes.remove(place)
  [fork + [easier.other()], fork + [easier]] + routes
}

pub spec fn is_rising(weights: [Int]) -> Bool {
  every j in 0..weights.size {
    every i in 0..=j { 0 <= weights[i] <= weights[j] }
  }
}

pub spec fn all_part_ways(routes: [Route]) -> Bool {
  every i in 0..routes.size {
    every j in 0..routes.size { i == j or part_ways(routes[i], routes[j]) }
  }
}
