type Weight = Int where 0 <= it <= 40
type Weights = List<Weight> where 1 <= it.size <= 13

fn lengths(weights: [Int]) -> List<Int> { routes_for(weights, :left).map(route => Int(route.size)) }

expect lengths([5, 9, 12, 13, 16, 45]) == [4, 4, 3, 3, 3, 1]
expect lengths([0; 8]) == [3; 8]
expect lengths([0, 0, 0, 0, 1]) == [3, 3, 3, 3, 1]
expect routes_for([1, 2, 9], :left) == [[:right, :right], [:right, :left], [:left]]
expect routes_for([1, 2, 9], :right) == [[:left, :left], [:left, :right], [:right]]

// Tries every way to split each group of the weights between two buttons. A group is a set of bits.
fn fewest_presses(weights: [Int]) -> Int {
  var best = List.filled(1 << weights.size, 0)
  for group in 1..best.size {
    rest = group & (group - 1)  // The group's first weight stays on the right.
    if rest == 0 { continue }
    var left = rest
    best[group] = Int.max_value()
    while left > 0 {
      best[group] = min(best[group], best[left] + best[group - left])
      left = (left - 1) & rest
    }

    for i, weight in weights { best[group] += weight * ((group >> i) & 1) }
  }

  best[best.size - 1]
}

fn presses_taken(weights: [Int]) -> Int {
  var presses = 0
  for i, length in lengths(weights) { presses += length * weights[i] }
  presses
}

test "no other tree would have cost her fewer presses" (drawn: Weights) {
  weights = drawn.map(weight => Int(weight)).sorted()
  expect presses_taken(weights) == fewest_presses(weights)
}

test "no other tree costs fewer presses for a question with as many replies as it may have" {
  weights = each(
    [1; 13],
    [0, 0, 0, 0, 0, 0, 0, 0, 0, 0, 1, 1, 1],
    [1, 1, 2, 3, 5, 8, 13, 21, 34, 55, 89, 144, 233],
    [0, 2, 2, 3, 4, 4, 7, 7, 7, 11, 30, 4_294_967_295, 4_294_967_295],
  )
  expect presses_taken(weights) == fewest_presses(weights)
}

test "both buttons always lead somewhere" (drawn: Weights, easier: Side) {
  routes = routes_for(drawn.map(weight => Int(weight)).sorted(), easier)
  for route in routes {
    for step, side in route {
      expect routes.any(other => other.starts_with(route[..step] + [side.other()]))
    }
  }
}
