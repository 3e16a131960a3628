// Puts lines in an order that goes only by their points.
import ./line { Line }

pub fn in_fixed_order(lines: [Line]) -> List<Line> {
  claim is_permutation(result, lines) and result.sorted((a, b) => comes_before(a, b))

  prove is_strict_weak_order(lines, (a, b) => comes_before(a, b))
  var sorted = lines.list()
  sorted.sort_with((a, b) => comes_before(a, b))
  sorted
}

// Comparing bits means that two lines only tie if they're the very same.
fn comes_before(line: Line, other: Line) -> Bool { bits_of(line) < bits_of(other) }

fn bits_of(line: Line) -> List<(u64, u64)> { line.map(spot => (spot.x.bits(), spot.y.bits())) }

pub proof fn has_one_fixed_order(lines: [Line], shuffled: [Line]) {
  require is_permutation(lines, shuffled)
  claim identical(in_fixed_order(lines), in_fixed_order(shuffled))

  // A list has only one sorted order, so long as different items never tie.
  spec sorted = in_fixed_order(shuffled)
  prove every i in 1..sorted.size {
    comes_before(sorted[i - 1], sorted[i]) or identical(sorted[i - 1], sorted[i])
  }
}
