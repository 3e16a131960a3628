import math { pi }
import ./helpers { block, has_crossing }
import ./plane { point }

fn slab() -> List<Ring> { [block(0.0, 0.0, 200.0, 60.0)] }
fn disc(x: F64, y: F64, radius: F64) -> Disc { Disc { center: point(x, y), radius } }

fn bitten(rings: [Ring], brush: Disc) -> List<Ring> {
  bite(rings, brush) else panic("the brush missed")
}

// A circle of 24 edges has this much of a true one's area.
const roundness = 0.9886

test "a bite takes a quarter, a half or all of a disc" {
  for (x, y, share) in [(0.0, 0.0, 0.25), (100.0, 0.0, 0.5), (100.0, 30.0, 1.0)] {
    left = bulk_of(bitten(slab(), disc(x, y, 20.0))).area
    expect left.is_near(12_000.0 - share * pi * 400.0 * roundness, 1.0)
  }
}

test "a miss, or the same bite again, changes nothing" {
  expect bite(slab(), disc(100.0, -21.0, 20.0)) is none
  for y in [0.0, 30.0] {
    expect bite(bitten(slab(), disc(100.0, y, 20.0)), disc(100.0, y, 20.0)) is none
  }
}

test "a brush can swallow a hole, or everything" {
  holed = bitten(slab(), disc(100.0, 30.0, 10.0))
  expect bitten(holed, disc(100.0, 30.0, 20.0)) == bitten(slab(), disc(100.0, 30.0, 20.0))
  expect bitten(holed, disc(100.0, 30.0, 200.0)).is_empty()
}

test "a cut makes two pieces, the larger first, and each keeps its own hole" {
  var rings = slab()
  for brush in [disc(20.0, 30.0, 8.0), disc(170.0, 30.0, 8.0), disc(80.0, 30.0, 35.0)] {
    rings = bitten(rings, brush)
  }

  [large, small] = pieces_of(rings) else panic("there should be two pieces")
  expect large.size == 2
    and covers(large, point(190.0, 30.0))
    and not covers(large, point(170.0, 30.0))
  expect small.size == 2
    and covers(small, point(5.0, 30.0))
    and not covers(small, point(20.0, 30.0))
}

// The bites are on a coarse grid, so that many of them just touch a corner, an edge or each other.
test "after any bites, a spot is ice unless one of them covered it" (bites: [(u8, u8, u8); 14]) {
  brushes = bites.map(
    ((x, y, size)) => disc(F64(x % 21) * 10.0, F64(y % 9) * 10.0 - 10.0, F64(size % 3 + 1) * 10.0)
  )
  var rings = slab()
  for brush in brushes {
    left = bite(rings, brush) else continue
    expect bulk_of(left).area <= bulk_of(rings).area
    rings = left
  }

  expect not has_crossing(rings)
  pieces = pieces_of(rings)
  for row in -2..22 {
    for column in -2..70 {
      spot = point(F64(column) * 3.0 + 0.37, F64(row) * 3.0 + 0.41)
      owners = pieces.count(piece => covers(piece, spot))
      if brushes.any(brush => distance(spot, brush.center) < brush.radius * 0.95) {
        expect owners == 0
      } else if not brushes.any(brush => brush.holds(spot)) {
        expect (owners == 1) == covers(slab(), spot) and owners <= 1
      }
    }
  }
}
