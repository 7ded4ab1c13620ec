// The proofs that each tree in the catalog is sound, and that no better one is missing.
part of trees

proof fn splitting_keeps_a_tree(tree: [Route], place: Size, larger: [Route]) {
  require is_tree(tree), place < tree.size, can_split(tree, place), larger == split(tree, place)
  claim larger.size == tree.size + 1 and is_tree(larger)

  prove larger.size == tree.size + 1
  prove every i in 0..=place { tree[i].is_prefix_of(larger[i]) }
  prove every i in place..tree.size { tree[i].is_prefix_of(larger[i + 1]) }
  prove all_part_ways(larger)
  prove is_shortest_first(larger)
  prove forks_at(larger[place], larger[place + 1], tree[place].size)
  prove every i in 0..larger.size {
    every step in 0..larger[i].size {
      any j in 0..larger.size { forks_at(larger[i], larger[j], step) }
    }
  } by {
    was = if i <= place { i } else { i - 1 }
    if step < tree[was].size {
      prove every k in 0..tree.size {
        if forks_at(tree[was], tree[k], step) {
          forks_at(larger[i], larger[if k <= place { k } else { k + 1 }], step)
        }
      }
    }
  }
}

proof fn turning_keeps_a_tree(tree: [Route], weights: [Int], easier: Side, routes: [Route]) {
  require is_tree(tree), routes.size == tree.size
  require every route in tree { turned(route, weights, tree, easier) returns _ }
  require every i in 0..tree.size { routes[i] == turned(tree[i], weights, tree, easier) }
  claim is_tree(routes)

  prove every i in 0..tree.size { routes[i].size == tree[i].size }
  prove every i in 0..tree.size {
    every j in 0..tree.size {
      every step in 0..tree[i].size {
        if forks_at(tree[i], tree[j], step) { forks_at(routes[i], routes[j], step) }
      }
    }
  } by {
    prove every k in 0..=step { tree[i][..k] == tree[j][..k] }
  }

  prove every i in 0..tree.size {
    every j in 0..tree.size {
      if i != j { part_ways(routes[i], routes[j]) }
    }
  } by {
    prove forks_at(tree[i], tree[j], shared_presses(tree[i], tree[j]))
  }
}

spec fn shared_presses(a: [Side], b: [Side]) -> Int {
  claim 0 <= result <= min(a.size, b.size) and a[..result] == b[..result]
  claim result == min(a.size, b.size) or a[result] != b[result]

  if a.is_empty() or b.is_empty() or a[0] != b[0] { 0 } else { 1 + shared_presses(a[1..], b[1..]) }
}

spec fn has_splits(trees: [Tree], tree: [Route], places: Int) -> Bool {
  every place in 0..min(places, tree.size) {
    if can_split(tree, place) {
      any larger in trees { is_split(tree, place, larger) }
    }
  }
}

spec fn is_split(tree: [Route], place: Int, larger: [Route]) -> Bool {
  0 <= place < tree.size
    and larger.size == tree.size + 1
    and (every i in 0..place { larger[i].size == tree[i].size })
    and larger[place].size == tree[place].size + 1
    and larger[place + 1].size == tree[place].size + 1
    and every i in place + 2..larger.size { larger[i].size == tree[i - 1].size }
}

proof fn growing_misses_nothing(smaller: [Tree], trees: [Tree], leaves: Size) {
  require leaves > 0, are_trees(smaller, leaves), is_complete(smaller, leaves)
  require every tree in smaller { has_splits(trees, tree, leaves) }
  claim is_complete(trees, leaves + 1)

  prove every rival: List<Route> {
    if rival.size == leaves + 1 and is_rival(rival) {
      any tree in trees { is_no_longer(tree, rival) }
    }
  } by {
    some_split_is_no_longer(smaller, trees, leaves, rival)
  }
}

// The rival's first longest leaf either shares its fork, and the two can be joined to leave a
// smaller rival, or it can do without its last press.
proof fn some_split_is_no_longer(smaller: [Tree], trees: [Tree], leaves: Size, rival: [Route]) {
  require leaves > 0, are_trees(smaller, leaves), is_complete(smaller, leaves)
  require every tree in smaller { has_splits(trees, tree, leaves) }
  require rival.size == leaves + 1, is_rival(rival)
  decreases huffman.total_length(rival)
  claim any tree in trees { is_no_longer(tree, rival) }

  longest = rival[leaves].size
  prove part_ways(rival[0], rival[leaves]), longest > 0
  first = rival.find_where(route => route.size == longest) else leaves
  fork = rival[first][..longest - 1]
  raised = rival.with_item_at(first, fork)
  prove is_shortest_first(raised), is_no_longer(raised, rival)

  if range_list(0, rival.size).first_where(i => i != first and not part_ways(fork, rival[i]))
      is some(sibling) {
    huffman.clash_is_sibling(rival[first], rival[sibling])
    prove sibling > first
    joined = raised.without(sibling)
    joining_leaves_a_rival(rival, first, sibling)
    prove any tree in smaller { is_no_longer(tree, joined) }
    if smaller.first_where(tree => is_no_longer(tree, joined)) is some(tree) {
      prove is_shortest_first(tree), tree[first].size < longest
      place = last_as_long(tree, first)
      prove can_split(tree, place)
      if trees.first_where(larger => is_split(tree, place, larger)) is some(larger) {
        prove is_no_longer(larger, rival)
      }
    }
  } else {
    prove every i in 0..rival.size { i == first or part_ways(fork, rival[i]) } by {
      prove range_list(0, rival.size)[i] == i
    }

    prove all_part_ways(raised)
    some_split_is_no_longer(smaller, trees, leaves, raised)
  }
}

proof fn joining_leaves_a_rival(rival: [Route], first: Int, sibling: Int) {
  require all_part_ways(rival), 0 <= first < sibling < rival.size, rival[first].size > 0

  spec fork = rival[first][..rival[first].size - 1]

  require rival[sibling].size == fork.size + 1, rival[sibling][..fork.size] == fork
  require is_shortest_first(rival.with_item_at(first, fork))

  claim is_rival(rival.with_item_at(first, fork).without(sibling))

  prove every i in 0..rival.size { i == first or i == sibling or part_ways(fork, rival[i]) }
}

spec fn last_as_long(tree: [Route], place: Int) -> Int {
  require 0 <= place < tree.size
  decreases tree.size - place
  claim place <= result < tree.size and tree[result].size == tree[place].size
  claim result + 1 == tree.size or tree[result + 1].size != tree[place].size

  if tree.get(place + 1)?.size == tree[place].size { last_as_long(tree, place + 1) } else { place }
}

// Four presses can tell sixteen leaves apart, so the search always finds something.
proof fn one_is_even(trees: [Tree], leaves: Size) {
  require 0 < leaves <= 16, is_complete(trees, leaves)
  claim any tree in trees {
    tree.size == leaves and every route in tree { route.size <= 4 }
  }

  even = range_list(0, leaves).map(n => in_binary(n))
  prove even.size == leaves, every i in 0..leaves { even[i] == in_binary(i) }
  prove is_rival(even)
  prove any tree in trees { is_no_longer(tree, even) }
}

spec fn in_binary(n: Int) -> [Side] { [digit(n / 8), digit(n / 4), digit(n / 2), digit(n)] }

spec fn digit(n: Int) -> Side {
  if n % 2 == 0 { :left } else { :right }
}

proof fn cheapest_beats_any_rival(
  trees: [Tree],
  weights: [Int],
  routes: [Route],
  index: Size,
  limit: Int,
) {
  require is_complete(trees, weights.size), every weight in weights { weight >= 0 }
  require every tree in trees {
    if index < tree.size and tree[index].size <= limit {
      total_presses(weights, routes) <= total_presses(weights, tree)
    }
  }

  claim is_cheapest_within(weights, routes, index, limit)

  prove every rival: List<Route> {
    if index < rival.size == weights.size and is_rival(rival) and rival[index].size <= limit {
      total_presses(weights, routes) <= total_presses(weights, rival)
    }
  } by {
    if trees.first_where(tree => is_no_longer(tree, rival)) is some(tree) {
      shorter_is_cheaper(weights, tree, rival)
    }
  }
}

proof fn shorter_is_cheaper(weights: [Int], routes: [Route], rival: [Route]) {
  require is_no_longer(routes, rival), every weight in weights { weight >= 0 }
  claim total_presses(weights, routes) <= total_presses(weights, rival)

  if weights.is_empty() or routes.is_empty() { return }
  shorter_is_cheaper(weights[1..], routes[1..], rival[1..])
  prove weights[0] * (rival[0].size - routes[0].size) >= 0
}
