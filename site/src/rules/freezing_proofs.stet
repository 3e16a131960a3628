// That the ice doesn't go by where a drawing is, or by the order that it was drawn in.
part of freezing

// After a sideways move the ice has exactly the outline that it had, just that much further along.
pub proof fn ice_goes_along(drawn: [Line], across: F64) {
  require not drawn.is_empty() and drawn.all(line => could_be_drawn(line))
  require across.abs() <= 4096.0
  claim if shifted(drawn, point(across, 0.0)) returns moved
      and tip_around(moved) returns tip
      and shown_from_edge(drawn) returns shown {
    identical(tip, tip_at(left_edge(drawn) + grains_in(across), outline_of(shown)))
  }

  proof edge_goes_along(drawn, grains_in(across))
}

// Dots aside, the same lines make the same ice, in whatever order they were drawn.
pub proof fn order_makes_no_difference(drawn: [Line], redrawn: [Line]) {
  require is_permutation(drawn, redrawn)
  require identical(dots_of(shown_from_edge(drawn)), dots_of(shown_from_edge(redrawn)))
  claim identical(tip_around(drawn), tip_around(redrawn))

  // Each step on the way to the ice gives the same lines, in some order, until they're sorted.
  proof edge_is_same_in_any_order(drawn, redrawn)

  spec left = left_edge(drawn)
  proof shows_in_any_order(all_slid(drawn, -left, 0), all_slid(redrawn, -left, 0))
  proof slides_in_any_order(
    above_water(all_slid(drawn, -left, 0)),
    above_water(all_slid(redrawn, -left, 0)),
    0,
  )
  proof has_one_fixed_order(
    without_dots(shown_from_edge(drawn)),
    without_dots(shown_from_edge(redrawn)),
  )
}

proof fn slides_in_any_order(drawn: [Line], redrawn: [Line], across: Int) {
  require is_permutation(drawn, redrawn)
  require all_slid(drawn, across, 0) returns _ and all_slid(redrawn, across, 0) returns _
  claim is_permutation(all_slid(drawn, across, 0), all_slid(redrawn, across, 0))
}

proof fn shows_in_any_order(drawn: [Line], redrawn: [Line]) {
  require is_permutation(drawn, redrawn)
  claim is_permutation(above_water(drawn), above_water(redrawn))

  prove every part: Line {
    above_water(drawn).count_of(part) == above_water(redrawn).count_of(part)
  } by {
    counts_line_by_line(drawn, part)
    counts_line_by_line(redrawn, part)

    // A sum over the lines is the same in any order.
    permutation_sum(drawn, redrawn, line => parts_showing(line).count_of(part))
  }
}

proof fn counts_line_by_line(lines: [Line], part: Line) {
  require every line in lines { parts_showing(line) returns _ }
  claim lines.flat_map(line => parts_showing(line)).count_of(part)
    == lines.sum(line => parts_showing(line).count_of(part))

  if lines.size > 0 { counts_line_by_line(lines[..lines.size - 1], part) }
}
