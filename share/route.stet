// Her two buttons, and the presses that lead to something.
pub type Side = left | right
pub type Route = List<Side>

pub table Side.other(self) -> Side {
  :left  => :right
  :right => :left
}

// Whether two routes part ways before either ends, so that following one never arrives at the
// other.
pub fn part_ways(a: [Side], b: [Side]) -> Bool {
  claim result == any step in 0..min(a.size, b.size) { a[step] != b[step] }

  for step in 0..min(a.size, b.size) {
    if a[step] != b[step] { return true }
  }

  false
}
