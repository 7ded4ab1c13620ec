type Weight = Int where 0 <= it <= 40
type Weights = List<Weight> where 1 <= it.size <= 7

fn lengths(weights: [Int]) -> List<Int> { routes_for(weights, :left).map(route => Int(route.size)) }

expect lengths([5, 9, 12, 13, 16, 45]) == [4, 4, 3, 3, 3, 1]
expect lengths([0; 8]) == [3; 8]
expect lengths([0, 0, 0, 0, 1]) == [3, 3, 3, 3, 1]
expect routes_for([1, 2, 9], :left) == [[:right, :right], [:right, :left], [:left]]
expect routes_for([1, 2, 9], :right) == [[:left, :left], [:left, :right], [:right]]

// Tries every way to split the weights between two buttons.
fn fewest_presses(weights: [Int]) -> Int {
  if weights.size == 1 { return 0 }
  var best = Int.max_value()
  for split in 1..(1 << (weights.size - 1)) {
    var left = List<Int>(), right = List<Int>()
    for i, weight in weights {
      if ((split >> i) & 1) == 1 { left.push(weight) } else { right.push(weight) }
    }

    best = min(best, fewest_presses(left) + fewest_presses(right))
  }

  weights.sum() + best
}

test "no other tree would have cost her fewer presses" (drawn: Weights) {
  weights = drawn.map(weight => Int(weight)).sorted()
  var presses = 0
  for i, length in lengths(weights) { presses += length * weights[i] }
  expect presses == fewest_presses(weights)
}

test "both buttons always lead somewhere" (drawn: Weights, easier: Side) {
  routes = routes_for(drawn.map(weight => Int(weight)).sorted(), easier)
  for route in routes {
    for step, side in route {
      expect routes.any(other => other.starts_with(route[..step] + [side.other()]))
    }
  }
}
