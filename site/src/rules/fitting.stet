// The search for an underside that holds a tip upright.
import random
import ./buoyancy { floating_at, turning_arm }
import ./plane { Point }
import ./shape { Ring, bulk_of }
import ./textbook { floats_as_drawn }
import ./tip { Tip }
import ./underside { Design, invent }
import ./verdict { Verdict, is_balanced, judge, rights_itself, supports_weight, trial_tilts }

// The search begins with the deep, narrow berg of the posters, and works outward. It stops short of
// a thin raft, which could hold up anything but wouldn't be an iceberg.
const breadths: List<F64> = [0.6, 1.0, 1.4, 1.8, 2.1, 2.4, 2.8, 3.2, 3.7, 4.2, 4.8, 5.4, 6.0]
const least_breadth_for_ledges = 1.6

// Under feet that are far apart, all of those are wide, and may only lean. Then the search goes on
// to keels this narrow, for one to show tipping over.
const last_breadths: List<F64> = [0.4, 0.15, 0.05, 0.015]

// These are degrees. A berg that stops short of the first is only leaning, and one that reaches the
// second has plainly fallen.
const past_leaning = 55
const right_over = 75

// Near upright, a ledge can catch a berg within a degree or two, and a longer step would miss that.
const steps_of_a_fall: List<Int> = [1, 2, 3, 4, 5, 6, 8, 10, 12, 15, 21, 27, 33, 39, 45, 55, 65, 75]

// A berg would all but stall if the arm that turns it were less than this share of its size, for
// each radian of tilt.
const least_turning = 0.01

// A tip with one underside joined to it, and how that turned out. A new berg can only be launched
// from one of these, so the claims hold for every one.
pub type Attempt {
  pub readonly tip: Tip,
  pub readonly outline: Ring,
  pub readonly verdict: Verdict,
}
  // No point of the tip has moved, and nothing has been added above the water.
  claim @outline.size >= @tip.points.size
  claim every i in 0..@tip.points.size { identical(@outline[i], @tip.points[i]) }
  claim every i in @tip.points.size..@outline.size { @outline[i].y >= 0.0 }
  // It's accepted if, and only if, it holds the tip up and comes back from each small tilt.
  claim (@verdict == :floats)
    == (supports_weight(@outline)
      and is_balanced(@outline)
      and every degrees in trial_tilts { rights_itself(@outline, degrees) })
  claim if @verdict == :floats { floats_as_drawn(@outline) }

// Any point of the underside that isn't under the water is left out.
pub fn Attempt.new(tip: Tip, underside: [Point]) -> Attempt {
  claim identical(result.tip, tip)

  outline = tip.points + underside.filter(spot => spot.y >= 0.0)
  Attempt { tip, verdict: judge(outline), outline }
}

// `rejected` has the undersides that were turned down, in order. `kept` is the one that was
// accepted or, if none was, one to show tipping over.
pub type Search { pub readonly rejected: List<Attempt>, pub readonly kept: Attempt }
  claim every attempt in @rejected {
    identical(attempt.tip, @kept.tip) and attempt.verdict != :floats
  }
  claim @kept.verdict == :floats or @rejected.size >= 13

pub fn search(tip: Tip, seed: Int) -> Search {
  claim identical(result.kept.tip, tip)

  // If none floats, none of them would have fallen further than the one that's shown.
  claim if result.kept.verdict != :floats {
    every attempt in result.rejected { attempt.fall().abs() <= result.kept.fall().abs() }
  }

  // The search doesn't settle for one that it expects only to lean, while it has shapes left.
  claim result.kept.verdict == :floats
    or result.kept.fall().abs() >= 55
    or result.rejected.size == 17

  var rng = random.new(seed), rejected = List<Attempt>()
  if try_each_breadth(tip, edit rng, edit rejected) is some(found) {
    return Search { rejected, kept: found }
  }

  // A near miss may only lean, so this shows the widest one that goes right over.
  var kept = 0, furthest = -1
  for i, attempt in reverse rejected {
    invariant furthest == -1 or furthest == rejected[kept].fall().abs()
    invariant every j in i..rejected.size { rejected[j].fall().abs() <= furthest }

    fall = attempt.fall().abs()
    if fall > furthest { (kept, furthest) = (i, fall) }
    if furthest == right_over { break }
  }

  for i, breadth in last_breadths {
    invariant rejected.size == 13 + i
    invariant 0 <= kept < rejected.size and furthest == rejected[kept].fall().abs()
    invariant every j in 0..rejected.size { rejected[j].fall().abs() <= furthest }

    if furthest >= past_leaning { break }
    design = Design { breadth, has_ledges: false, has_narrow_keel: true }
    attempt = Attempt(tip, invent(tip, design, edit rng))
    if attempt.verdict == :floats { return Search { rejected, kept: attempt } }
    fall = attempt.fall().abs()
    if fall > furthest { (kept, furthest) = (rejected.size, fall) }
    rejected.push(attempt)
  }

  Search { kept: rejected[kept], rejected }
}

// Most of a failed search goes on choosing a berg to show tipping over, and this leaves that out.
pub fn successful_search(tip: Tip, seed: Int) -> Search? {
  claim if result is some(found) {
    identical(found.kept.tip, tip) and found.kept.verdict == :floats
  }

  var rng = random.new(seed), rejected = List<Attempt>()
  kept = try try_each_breadth(tip, edit rng, edit rejected)
  Search { rejected, kept }
}

fn try_each_breadth(tip: Tip, edit rng: random.Rng, edit rejected: List<Attempt>) -> Attempt? {
  for breadth in breadths {
    design = Design { breadth, has_ledges: breadth >= least_breadth_for_ledges }
    attempt = Attempt(tip, invent(tip, design, edit rng))
    if attempt.verdict == :floats { return attempt }
    rejected.push(attempt)
  }

  none
}

pub fn Attempt.fall(self) -> Int { fall_of([@outline]) }

// How many degrees an upright berg keeps on turning, up to `right_over`, once it's nudged toward
// its weaker side. That's positive if it goes clockwise.
pub fn fall_of(rings: [Ring]) -> Int {
  claim result.abs() <= right_over

  clockwise = fall_toward(rings, 1.0)
  other_way = if clockwise == right_over { 0 } else { fall_toward(rings, -1.0) }
  if clockwise >= other_way { clockwise } else { -other_way }
}

fn fall_toward(rings: [Ring], side: F64) -> Int {
  size = bulk_of(rings).area.sqrt()
  var fallen = 0
  for degrees in steps_of_a_fall {
    tilt = side * F64(degrees).to_radians()
    if turning_arm(rings, floating_at(rings, tilt)) / tilt <= size * least_turning { break }
    fallen = degrees
  }

  fallen
}
