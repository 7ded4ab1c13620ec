// Her two buttons, and the presses that lead to something.
pub type Side = left | right
pub type Route = List<Side>

pub table Side.other(self) -> Side {
  :left  => :right
  :right => :left
}

// Whether two routes part ways before either ends, so that following one never arrives at the
// other.
pub fn part_ways(a: [Side], b: [Side]) -> Bool {
  claim result == any step in 0..min(a.size, b.size) { a[step] != b[step] }

  for step in 0..min(a.size, b.size) {
    if a[step] != b[step] { return true }
  }

  false
}

// Wherever a route takes one button, another route takes the other.
pub spec fn has_no_dead_end(routes: [Route]) -> Bool {
  every i in 0..routes.size {
    every step in 0..routes[i].size {
      any j in 0..routes.size { forks_at(routes[i], routes[j], step) }
    }
  }
}

pub spec fn forks_at(a: [Side], b: [Side], step: Int) -> Bool {
  0 <= step < min(a.size, b.size) and a[..step] == b[..step] and a[step] != b[step]
}
