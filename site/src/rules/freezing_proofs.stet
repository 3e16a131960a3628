// That the ice doesn't go by where a drawing is, or by the order that it was drawn in.
part of freezing

// After a sideways move the ice has exactly the outline that it had, just that much further along.
pub proof fn ice_goes_along(drawn: [Line], across: F64) {
  require not drawn.is_empty() and drawn.all(line => could_be_drawn(line))
  require across.abs() <= 4096.0
  claim if shifted(drawn, point(across, 0.0)) returns moved
      and tip_around(moved) returns tip
      and shown_from_edge(drawn) returns shown {
    identical(tip, tip_at(left_edge(drawn) + grains_in(across), outline_of(shown)))
  }

  proof edge_goes_along(drawn, across)
}

// Seen from their left edge, lines are exactly the same wherever they've been moved to.
proof fn edge_goes_along(lines: [Line], across: F64) {
  require not lines.is_empty() and across.abs() <= 4096.0
  require every line in lines {
    not line.is_empty() and every spot in line { is_near_sheet(spot) }
  }

  claim if shifted(lines, point(across, 0.0)) returns moved
      and from_left_edge(moved) returns after
      and from_left_edge(lines) returns before {
    left_edge(moved) == left_edge(lines) + grains_in(across) and identical(after, before)
  }

  proof is_counted_exactly(across, 0)

  // Every point goes the same whole number of grains, and so does the edge.
  if shifted(lines, point(across, 0.0)) returns moved {
    prove every i, line in lines {
      every j, spot in line {
        grains_in(moved[i][j].x) == grains_in(spot.x) + grains_in(across)
          and grains_in(moved[i][j].y) == grains_in(spot.y)
      }
    } by {
      is_counted_exactly(spot.x, grains_in(across))
      is_counted_exactly(spot.y, 0)
    }

    if left_edge(lines) returns edge and left_edge(moved) returns moved_edge {
      prove moved_edge == edge + grains_in(across)

      // Each edge is near enough for the shift back from it to be exact.
      prove every line in lines {
        every spot in line { grains_in(spot.x).abs() <= 1 << 45 }
      } by {
        is_counted_exactly(spot.x, 0)
      }

      prove edge.abs() <= 1 << 45
      proof is_exact(-edge)
      proof is_exact(-moved_edge)

      // So every point lands in the same place.
      if from_left_edge(moved) returns after and from_left_edge(lines) returns before {
        prove every i, line in lines {
          after[i].size == before[i].size
            and every j in 0..line.size { identical(after[i][j], before[i][j]) }
        }

        prove every i in 0..lines.size { identical(after[i], before[i]) }
      }
    }
  }
}

// Dots aside, the same lines make the same ice, in whatever order they were drawn.
pub proof fn order_makes_no_difference(drawn: [Line], redrawn: [Line]) {
  require is_permutation(drawn, redrawn)
  require identical(dots_of(shown_from_edge(drawn)), dots_of(shown_from_edge(redrawn)))
  claim identical(tip_around(drawn), tip_around(redrawn))

  // Each step on the way to the ice gives the same lines, in some order, until they're sorted.
  proof edge_is_same_in_any_order(drawn, redrawn)

  proof shifts_in_any_order(drawn, redrawn, sideways(-left_edge(drawn)))
  proof shows_in_any_order(from_left_edge(drawn), from_left_edge(redrawn))
  proof rounds_in_any_order(
    above_water(from_left_edge(drawn)),
    above_water(from_left_edge(redrawn)),
  )
  proof has_one_fixed_order(
    without_dots(shown_from_edge(drawn)),
    without_dots(shown_from_edge(redrawn)),
  )
}

proof fn edge_is_same_in_any_order(lines: [Line], shuffled: [Line]) {
  require is_permutation(lines, shuffled)
  require left_edge(lines) returns _ and left_edge(shuffled) returns _
  claim left_edge(lines) == left_edge(shuffled)
}

proof fn shifts_in_any_order(drawn: [Line], redrawn: [Line], shift: Point) {
  require is_permutation(drawn, redrawn)
  require shifted(drawn, shift) returns _ and shifted(redrawn, shift) returns _
  claim is_permutation(shifted(drawn, shift), shifted(redrawn, shift))
}

proof fn rounds_in_any_order(drawn: [Line], redrawn: [Line]) {
  require is_permutation(drawn, redrawn)
  require rounded(drawn) returns _ and rounded(redrawn) returns _
  claim is_permutation(rounded(drawn), rounded(redrawn))
}

proof fn shows_in_any_order(drawn: [Line], redrawn: [Line]) {
  require is_permutation(drawn, redrawn)
  claim is_permutation(above_water(drawn), above_water(redrawn))

  prove every part: Line {
    above_water(drawn).count_of(part) == above_water(redrawn).count_of(part)
  } by {
    counts_line_by_line(drawn, part)
    counts_line_by_line(redrawn, part)

    // A sum over the lines is the same in any order.
    permutation_sum(drawn, redrawn, line => parts_showing(line).count_of(part))
  }
}

proof fn counts_line_by_line(lines: [Line], part: Line) {
  require every line in lines { parts_showing(line) returns _ }
  claim lines.flat_map(line => parts_showing(line)).count_of(part)
    == lines.sum(line => parts_showing(line).count_of(part))

  if lines.size > 0 { counts_line_by_line(lines[..lines.size - 1], part) }
}
