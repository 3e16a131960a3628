import ./helpers { block, path }
import ./plane { point }

// By the textbook, a block that's 100 high floats upright once it's over 73.5 wide. With the margin
// that `least_stiffness` asks for, it needs 80.
expect judge(block(0.0, -10.0, 300.0, 90.0)) == :floats
expect judge(block(0.0, -10.0, 80.0, 90.0)) == :floats
expect judge(block(0.0, -10.0, 79.0, 90.0)) == :tips_over
expect judge(block(0.0, -10.0, 40.0, 90.0)) == :tips_over

expect judge(block(0.0, -10.0, 300.0, 89.9)) == :wrong_weight
expect judge(block(0.0, -10.0, 300.0, 90.1)) == :wrong_weight
expect judge(block(0.0, -10.0, 300.0, 90.0).reversed()) == :wrong_weight
expect judge([]) == :wrong_weight
expect judge(block(0.0, -10.0, F64.nan(), 90.0)) == :wrong_weight

test "the right bulk in the wrong place is lopsided" {
  slanted = path([(0.0, -10.0), (300.0, -10.0), (330.0, 90.0), (30.0, 90.0)])
  expect supports_weight(slanted) and judge(slanted) == :lopsided
}

test "coming back from one side isn't enough" {
  // A tower on a raft, whose deck is awash on the left and sunken on the right.
  raft = path([
    (-10.0, 0.0), (-10.0, -100.0), (10.0, -100.0), (10.0, 0.0), (10.0, 40.0), (110.0, 40.0),
    (110.0, 130.0), (10.0, 130.0), (-10.0, 90.0), (-110.0, 81.0), (-110.0, 0.0),
  ])
  expect rights_itself(raft, 2.0) and not rights_itself(raft, -2.0)
  mirrored = raft.reversed().map(spot => point(-spot.x, spot.y))
  expect rights_itself(mirrored, -2.0) and not rights_itself(mirrored, 2.0)
}
