// The proofs that each tree in the catalog is sound, and stays so when its sides are swapped.
part of trees

proof fn splitting_keeps_a_tree(tree: [Route], place: Size, larger: [Route]) {
  require is_tree(tree), place < tree.size, can_split(tree, place), larger == split(tree, place)
  claim larger.size == tree.size + 1 and is_tree(larger)

  prove larger.size == tree.size + 1
  prove every i in 0..=place { tree[i].is_prefix_of(larger[i]) }
  prove every i in place..tree.size { tree[i].is_prefix_of(larger[i + 1]) }
  prove all_part_ways(larger)
  prove is_shortest_first(larger)
  prove forks_at(larger[place], larger[place + 1], tree[place].size)
  prove every i in 0..larger.size {
    every step in 0..larger[i].size {
      any j in 0..larger.size { forks_at(larger[i], larger[j], step) }
    }
  } by {
    was = if i <= place { i } else { i - 1 }
    if step < tree[was].size {
      prove every k in 0..tree.size {
        if forks_at(tree[was], tree[k], step) {
          forks_at(larger[i], larger[if k <= place { k } else { k + 1 }], step)
        }
      }
    }
  }
}

proof fn turning_keeps_a_tree(tree: [Route], weights: [Int], easier: Side, routes: [Route]) {
  require is_tree(tree), routes.size == tree.size
  require every route in tree { turned(route, weights, tree, easier) returns _ }
  require every i in 0..tree.size { routes[i] == turned(tree[i], weights, tree, easier) }
  claim is_tree(routes)

  prove every i in 0..tree.size { routes[i].size == tree[i].size }
  prove every i in 0..tree.size {
    every j in 0..tree.size {
      every step in 0..tree[i].size {
        if forks_at(tree[i], tree[j], step) { forks_at(routes[i], routes[j], step) }
      }
    }
  } by {
    prove every k in 0..=step { tree[i][..k] == tree[j][..k] }
  }

  prove every i in 0..tree.size {
    every j in 0..tree.size {
      if i != j { part_ways(routes[i], routes[j]) }
    }
  } by {
    prove forks_at(tree[i], tree[j], shared_presses(tree[i], tree[j]))
  }
}

spec fn shared_presses(a: [Side], b: [Side]) -> Int {
  claim 0 <= result <= min(a.size, b.size) and a[..result] == b[..result]
  claim result == min(a.size, b.size) or a[result] != b[result]

  if a.is_empty() or b.is_empty() or a[0] != b[0] { 0 } else { 1 + shared_presses(a[1..], b[1..]) }
}
