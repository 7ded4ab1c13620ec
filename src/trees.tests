import ../share/route { part_ways }

// These are the known numbers of ways to write 1 as a sum of that many powers of a half.
expect catalog.trees.map(trees => Int(trees.size)) == [0, 1, 1, 1, 2, 3, 5, 9, 16, 28, 50, 89, 159]

fn lengths(weights: [Int], index: Size, limit: Int) -> List<Int> {
  routes_within(weights, index, limit, :left).map(route => Int(route.size))
}

expect lengths([20, 10, 5, 4, 2, 1], 5, 5) == [1, 2, 3, 4, 5, 5]
expect lengths([20, 10, 5, 4, 2, 1], 5, 4) == [1, 2, 4, 4, 4, 4]
expect lengths([4, 2, 1, 0, 0, 0, 0, 0, 0, 0, 0, 0], 3, 4) == [1, 2, 3, 4, 7, 7, 7, 7, 7, 7, 7, 7]
expect routes_within([9, 2, 1], 2, 2, :right) == [[:right], [:left, :right], [:left, :left]]
expect routes_within([3, 2, 2], 2, 2, :left) == [[:right], [:left, :left], [:left, :right]]

// A weight is `count << scale`, since only very uneven ones make a deep tree.
data Weight { count: Int, scale: Int } where 0 <= count <= 3 and 0 <= scale <= 10
type Weights = List<Weight> where 2 <= it.size <= 12

// Tries every rising list of lengths that uses up the `room`, of which a route of one press takes
// half, one of two a quarter, and so on. The first `limited` take at most four presses.
fn fewest_presses(weights: [Int], limited: Int, shortest: Int = 1, room: Int = 1 << 11) -> Int? {
  if weights.is_empty() {
    return if room == 0 { 0 } else { none }
  }

  var totals = List<Int>()
  for length in shortest..=(if limited > 0 { 4 } else { 11 }) {
    share = 1 << (11 - length)
    if share <= room <= share * weights.size
        and fewest_presses(weights[1..], limited - 1, length, room - share) is some(rest) {
      totals.push(weights[0] * length + rest)
    }
  }

  totals.min()
}

fn weight_behind(weights: [Int], routes: [Route], presses: [Side]) -> Int {
  expect routes.any(route => route.starts_with(presses))
  List
    .filled_by(routes.size, i => if routes[i].starts_with(presses) { weights[i] } else { 0 })
    .sum()
}

test "the tree is the cheapest within the limit, evenly spread, with heavier halves on her side" (
  drawn: Weights,
  easier: Side,
) {
  weights = drawn.map(weight => weight.count << weight.scale).sorted().reversed()
  for index in 0..weights.size {
    routes = routes_within(weights, index, 4, easier)
    presses = List.filled_by(routes.size, i => weights[i] * routes[i].size).sum()
    expect routes[index].size <= 4 and presses == fewest_presses(weights, index + 1)

    for i, route in routes {
      for later in routes[i + 1..] { expect part_ways(route, later) and route.size <= later.size }
      if i > index and weights[i] == 0 { expect routes[routes.size - 1].size <= route.size + 1 }
      for step in 0..route.size {
        expect weight_behind(weights, routes, route[..step] + [easier])
          >= weight_behind(weights, routes, route[..step] + [easier.other()])
      }
    }
  }
}
