// A berg in the water, and what it remembers.
import ./bite { Disc, bite, edges_of, has_edge, is_placed, pieces_of }
import ./buoyancy { as_drawn, floating_at }
import ./event { Event }
import ./fitting { Attempt, fall_of }
import ./floe { Floe, Grip }
import ./line { Line, nearest_on }
import ./plane { Bounds, Point, distance, point }
import ./shape { Ring, bulk_of, covers }
import ./stage { Stage }
import ./stripes { Mark, Marks, Stripe, separation }
import ./turn { Turn }
import ./verdict { judge }

// A berg that's balanced on a knife's edge would stay there, so one that was rejected is given this
// much spin, in radians a second. That tilts it about as far as the trials did.
const nudge = 0.08

// Within this many degrees of upright, it has hardly begun to fall.
const nearly_upright = 6.0

// It can be stood up once it's more than this many degrees from upright.
const least_to_stand_up = 10.0

// A berg is gone once it's down to this share of its ice, and a loose piece this small isn't shown.
const least_berg = 0.01
const least_chip = 0.0003

// `grooves` are the lines that were drawn. `berth` is the room that it took up at first.
// `launched_from` is none for a berg that was opened from a stage. It has a `turn` while it's being
// stood up.
pub type Berg {
  pub readonly floe: Floe,
  pub readonly grooves: Frozen<List<Line>>,
  pub readonly was_accepted: Bool,
  pub readonly berth: Bounds,
  pub readonly first_area: F64,
  pub readonly marks: Marks,
  pub readonly launched_from: ProofOnly<Attempt?>,
  pub readonly turn: Turn? = none,
}
  // It's only called a success if it was one, and until it melts it's exactly what was judged.
  claim if @launched_from is some(attempt) { @was_accepted == (attempt.verdict == :floats) }
  claim if @launched_from is some(attempt) and not (@floe.bulk.area < @first_area) {
    @floe.rings.value.size == 1
      and identical(@floe.rings.value[0], attempt.outline)
      and identical(@floe.bulk.area, @first_area)
  }
  // A whole berg that's called a success passes the checks, even if it came from a stage.
  claim if @was_accepted and not (@floe.bulk.area < @first_area) {
    passes_checks(@floe.rings.value) and identical(@floe.bulk.area, @first_area)
  }

fn passes_checks(rings: [Ring]) -> Bool { rings is [outline] and judge(outline) == :floats }

// Both of the last two have the pieces that came loose.
pub type Melt = missed | shrank(List<Floe>) | vanished(List<Floe>)

pub fn Berg.launch(attempt: Attempt, take grooves: List<Line>) -> Berg {
  // What goes in the water is exactly what was judged, and it's only called a success if it was
  // one.
  claim result.floe.rings.value.size == 1 and identical(result.floe.rings.value[0], attempt.outline)
  claim result.floe.tilt == 0.0
  claim result.was_accepted == (attempt.verdict == :floats)
  claim identical(result.grooves.value, grooves) and identical(result.launched_from, some(attempt))

  var floe = Floe([attempt.outline], as_drawn)
  was_accepted = attempt.verdict == :floats
  if not was_accepted { nudge_over(edit floe) }
  Berg {
    berth: floe.bounds(),
    first_area: floe.bulk.area,
    floe,
    grooves: Frozen.of(grooves),
    was_accepted,
    marks: Marks.of(if was_accepted { [Mark { number: 0, waterline: as_drawn }] } else { [] }),
    launched_from: proof_only(some(attempt)),
  }
}

fn nudge_over(edit floe: Floe) {
  floe.shove(point(0.0, 0.0), if fall_of(floe.rings.value) < 0 { -nudge } else { nudge })
}

pub fn Berg.advance(edit self, seconds: F64, grip: Grip? = none) -> ignorable Event? {
  claim identical(@floe.rings, old @floe.rings)
  claim identical(self, Berg { ..old self, floe: @floe, marks: @marks, turn: @turn })

  // No turn starts by itself, or forgets how the berg lay. None adds or removes an old waterline.
  claim if @turn is some(now) {
    (old @turn) is some(before) and identical(now.from, before.from)
  }

  claim if (old @turn) is not none {
    identical(@marks.all, old @marks.all)
      and if @turn is none { result == :stood_up } else { result is none }
  } else {
    result is none | some(:rested)
  }

  // It's let go upright, where it floats. Only a whole, rejected berg is given any motion.
  claim if (old @turn) is not none and @turn is none {
    @floe.tilt == 0.0
      and identical(
        @floe.position.y,
        floating_at(@floe.rings.value, 0.0).place(@floe.bulk.center).y,
      )
      and @floe.velocity == point(0.0, 0.0)
      and (@floe.spin == 0.0) == (@was_accepted or @has_melted())
  }

  if @turn is not none { return @keep_turning(seconds) }
  @floe.advance(seconds, grip: grip)
  if @marks.watch(@floe, seconds, grip is not none) { :rested } else { none }
}

pub fn Berg.can_stand_up(self) -> Bool {
  @turn is none and @floe.degrees_from_upright() > least_to_stand_up
}

// Begins to turn it to the way up that it was drawn.
pub fn Berg.stand_up(edit self) {
  claim identical(self, Berg { ..old self, turn: @turn })
  claim if (old @turn) is none and @floe.degrees_from_upright() > 10.0 {
    @turn is some(turn) and identical(turn.from, @floe.waterline())
  } else {
    identical(self, old self)
  }

  if @can_stand_up() { @turn = Turn(@floe) }
}

// The sea gets none of this time, so it's seen quite upright.
fn Berg.keep_turning(edit self, seconds: F64) -> Event? {
  var turn = @turn else return none
  turn.advance(seconds)
  @floe.hold_at(turn.waterline(@floe.rings.value))
  @marks.interrupt_rest()
  @turn = if turn.is_over() { none } else { turn }
  if turn.is_over() and not @was_accepted and not @has_melted() { nudge_over(edit @floe) }
  if turn.is_over() { :stood_up } else { none }
}

pub fn Berg.stripes(self) -> List<Stripe> { @marks.stripes(@floe) }

// Whether it has come to rest anywhere but at its first waterline.
pub fn Berg.has_resettled(self) -> Bool { @marks.all.size > 1 }

// Pushes the ice at or near a place in the world, and returns the spot of the ice that's now held.
pub fn Berg.push(edit self, place: Point, reach: F64) -> Point? {
  claim identical(@floe.rings, old @floe.rings)
  claim identical(self, Berg { ..old self, floe: @floe })
  claim if @turn is not none { result is none and identical(self, old self) }

  if @turn is not none { return none }
  spot = @floe.to_ice(place)
  rings = @floe.rings.value[..]
  is_near = nearest_on(rings, spot) is some(edge) and distance(edge, spot) <= reach
  if not (is_near or covers(rings, spot)) { return none }
  @floe.poke(place.x)
  spot
}

pub fn Berg.share_left(self) -> F64 { @floe.bulk.area / @first_area }
pub fn Berg.has_melted(self) -> Bool { @floe.bulk.area < @first_area }

// Melts what's under a brush in the world. If that cuts the berg in two, it's the larger piece that
// goes on being the berg.
pub fn Berg.melt(edit self, brush: Disc) -> Melt {
  claim if result is :shrank(_) {
    @floe.bulk.area < old @floe.bulk.area
  } else {
    identical(self, old self)
  }

  claim if @turn is not none { result is :missed }

  // Each edge that the brush doesn't reach is still on the berg or on a loose piece, unless it was
  // left on a mere crumb.
  spec before = (old @floe).rings.value
  spec on_ice = Disc { ..brush, center: (old @floe).to_ice(brush.center) }
  claim if result is not :missed {
    bite(before, on_ice) is some(left) and every ring in before {
      every (from, to) in edges_of(ring) {
        if on_ice.spares(from, to) {
          is_on_any(floes_after(result, @floe), from, to)
            or is_on_crumb(left, @first_area * 0.0003, from, to)
        }
      }
    }
  }

  // The berg isn't moved or turned, and keeps its grooves and its old waterlines.
  claim if result is :shrank(_) {
    identical(@floe.position, (old @floe).to_world(@floe.bulk.center))
  }

  claim identical(@floe.tilt, old @floe.tilt)
  claim identical(self, Berg { ..old self, floe: @floe })

  if @turn is not none { return :missed }
  left = bite(@floe.rings.value, Disc { ..brush, center: @floe.to_ice(brush.center) })
    else return :missed
  var pieces = pieces_of(left).map(rings => @floe.part(rings))
  pieces.retain(piece => piece.bulk.area >= @first_area * least_chip)
  prove every piece in pieces_of(left) {
    if bulk_of(piece).area >= @first_area * 0.0003 {
      any floe in pieces { identical(floe.rings.value, piece) }
    }
  }

  prove every ring in before {
    every (from, to) in edges_of(ring) {
      if on_ice.spares(from, to) {
        is_on_any(pieces, from, to) or is_on_crumb(left, @first_area * 0.0003, from, to)
      }
    }
  }

  if pieces.all(piece => piece.bulk.area < @first_area * least_berg) { return :vanished(pieces) }

  spec all = pieces
  largest = pieces.remove(0)
  prove identical([largest] + pieces, all)
  if not (largest.bulk.area < @floe.bulk.area) { return :missed }
  @floe = largest
  :shrank(pieces)
}

spec fn floes_after(melt: Melt, berg: Floe) -> [Floe] {
  match melt {
    :missed => [berg]
    :shrank(loose) => [berg] + loose
    :vanished(loose) => loose
  }
}

spec fn is_on_any(floes: [Floe], from: Point, to: Point) -> Bool {
  any floe in floes { has_edge(floe.rings.value, from, to) }
}

// A crumb is a piece with less than the `least` area, or a ring that belongs to no piece.
spec fn is_on_crumb(left: [Ring], least: F64, from: Point, to: Point) -> Bool {
  (any piece in pieces_of(left) {
    not (bulk_of(piece).area >= least) and has_edge(piece, from, to)
  }) or any ring in left { not is_placed(left, ring) and has_edge([ring], from, to) }
}

pub fn Berg.stage(self) -> Stage {
  claim is_saved_as(self, result) and identical(result.waterline, @floe.waterline())
  claim result.was_accepted == @was_accepted

  Stage {
    rings: @floe.rings.value,
    waterline: @floe.waterline(),
    grooves: @grooves.value,
    marks: @marks.all,
    first_area: @first_area,
    was_accepted: @was_accepted,
  }
}

// A mark that's still at the surface doesn't show, so only the stripes are compared.
pub fn Berg.looks_like(self, other: Berg) -> Bool {
  @stage().looks_like(other.stage())
    and @stripes().map(stripe => stripe.mark) == other.stripes().map(stripe => stripe.mark)
}

// Whether it has this stage's waterlines, and lies so nearly as that does that no gauge could tell.
pub fn Berg.lies_as(self, stage: Stage) -> Bool {
  @marks.all == stage.marks and separation(@floe, @floe.waterline(), stage.waterline) < 0.05
}

// The berg is put back as it lay, at rest. If it was in the middle of a roll, it goes on falling,
// and a rejected one that had hardly begun to is nudged again.
pub fn Berg.from_stage(stage: Stage) -> Berg? {
  claim (result is none) == not stage.is_sound()
  claim if result is some(berg) {
    is_saved_as(berg, stage)
      and berg.was_accepted
        == (stage.was_accepted and (berg.has_melted() or passes_checks(stage.rings)))
      and berg.launched_from is none
      and identical(berg.floe.position, stage.waterline.place(berg.floe.bulk.center))
  }

  if not stage.is_sound() { return none }
  var floe = Floe(stage.rings, stage.waterline)

  // A stage may have been damaged, so a berg that's still whole is judged again.
  is_whole = not (floe.bulk.area < stage.first_area)
  was_accepted = stage.was_accepted and (not is_whole or passes_checks(stage.rings))
  if is_whole and not was_accepted and floe.degrees_from_upright() < nearly_upright {
    nudge_over(edit floe)
  }

  Berg {
    berth: floe.bounds(),
    first_area: stage.first_area,
    floe,
    grooves: Frozen.of(stage.grooves),
    was_accepted,
    marks: Marks.of(stage.marks),
    launched_from: proof_only(none),
  }
}

// A stage that was written by hand may have more waterlines than the 12 that a berg keeps.
spec fn is_saved_as(berg: Berg, stage: Stage) -> Bool {
  identical(berg.floe.rings.value, stage.rings)
    and identical(berg.floe.tilt, stage.waterline.tilt)
    and identical(berg.grooves.value, stage.grooves)
    and identical(berg.marks.all, stage.marks[max(stage.marks.size - 12, 0)..])
    and identical(berg.first_area, stage.first_area)
}

// Saving a berg and opening it again loses none of its ice, its grooves or its old waterlines.
pub proof fn reopens_as_it_was(berg: Berg) {
  claim if Berg.from_stage(berg.stage()) is some(back) {
    identical(back.floe.rings.value, berg.floe.rings.value)
      and identical(back.floe.tilt, berg.floe.tilt)
      and identical(back.grooves.value, berg.grooves.value)
      and identical(back.marks.all, berg.marks.all)
      and identical(back.share_left(), berg.share_left())
      and back.was_accepted == berg.was_accepted
  }
}
