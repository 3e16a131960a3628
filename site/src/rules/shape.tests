import ./helpers { block, path }

test "a triangle's center is a third of the way up" {
  bulk = bulk_of([path([(0.0, 0.0), (0.0, -30.0), (60.0, 0.0)])])
  expect bulk == Bulk { area: 900.0, center: point(20.0, -10.0) }
}

test "a hole takes away its area, and moves the center away from itself" {
  rings = [block(0.0, 0.0, 40.0, 20.0), block(25.0, 5.0, 35.0, 15.0).reversed()]
  expect bulk_of(rings).area == 700.0
  expect bulk_of(rings).center.x.is_near((800.0 * 20.0 - 100.0 * 30.0) / 700.0, 1e-9)
  expect covers(rings, point(10.0, 10.0))
  expect not covers(rings, point(30.0, 10.0)) and not covers(rings, point(-1.0, 10.0))
}

test "a block's inertia is the textbook's" {
  inertia = inertia_of([block(10.0, 10.0, 40.0, 30.0)], point(25.0, 20.0))
  expect inertia.is_near(600.0 * (30.0 * 30.0 + 20.0 * 20.0) / 12.0, 1e-6)
}

expect bulk_of([]).area == 0.0
