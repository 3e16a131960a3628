// A drawing, and what has become of it. The page shows one of these at a time, and Undo brings back
// an earlier one, so its claims hold whatever a visitor does.
import ./berg { Berg, Melt }
import ./bite { Disc }
import ./descent { Descent }
import ./event { Event }
import ./fitting { Attempt, search }
import ./floe { Grip }
import ./lowering { lower }
import ./plane { Point, point }
import ./replay { Replay }
import ./sketch { Sketch }
import ./sliding { shifted }
import ./stage { Stage }

pub type Phase = drawing | searching(Replay) | lowering(Descent) | afloat(Berg) | melted

pub type Scene { pub readonly sketch: Frozen<Sketch>, pub readonly phase: Phase }
  // The undersides that are tried are for this drawing's tip.
  claim if @phase is :searching(replay) { identical(@sketch.tip, some(replay.search.kept.tip)) }
  claim if @phase is :lowering(descent) { identical(@sketch.tip, some(descent.kept.tip)) }
  // The berg has this drawing's lines. Unless it's from a saved stage, it was fitted to its tip.
  claim if @phase is :afloat(berg) { identical(berg.grooves.value, @sketch.lines) }
  claim if @phase is :afloat(berg) and berg.launched_from is some(attempt) {
    identical(@sketch.tip, some(attempt.tip))
  }

pub fn Scene.new(take sketch: Sketch) -> Scene {
  claim identical(result.sketch.value, sketch) and result.phase is :drawing

  Scene { sketch: Frozen.of(sketch), phase: :drawing }
}

pub fn Scene.from_stage(stage: Stage) -> Scene? {
  claim if Berg.from_stage(stage) is some(berg) {
    result is some(scene) and identical(scene.phase, Phase.afloat(berg))
  } else {
    result is none
  }

  berg = try Berg.from_stage(stage)
  Scene { sketch: Frozen.of(Sketch.from_lines(stage.grooves)), phase: :afloat(berg) }
}

// The same drawing, at the start of a new search. It's none if nothing has been drawn.
pub fn Scene.searching(self, seed: Int) -> Scene? {
  claim (result is none) == (@sketch.tip is none)
  claim if result is some(scene) {
    identical(scene.sketch, @sketch) and scene.phase is :searching(_)
  }

  Scene { sketch: @sketch, phase: :searching(Replay(search(try @sketch.tip, seed))) }
}

pub fn Scene.can_be_lowered(self) -> Bool {
  @phase is :afloat(berg) and not berg.was_accepted and not berg.has_melted()
}

// The drawing on its way down to the first depth where it floats. It's none if no depth will do.
pub fn Scene.lowered(self, seed: Int) -> Scene? {
  // The whole drawing goes straight down, and the berg that will be launched has been accepted.
  claim if result is some(scene) {
    scene.phase is :lowering(descent)
      and descent.kept.verdict == :floats
      and identical(descent.from, @sketch)
      and identical(scene.sketch.lines, shifted(@sketch.lines, point(0.0, descent.depth)))
  }

  claim (result is none) == (lower(@sketch.lines, seed) is none)

  found = try lower(@sketch.lines, seed)
  descent = Descent(@sketch, found.depth, found.search.kept)
  Scene { sketch: Frozen.of(found.sketch), phase: :lowering(descent) }
}

pub fn Scene.can_stand_up(self) -> Bool { @phase is :afloat(berg) and berg.can_stand_up() }
pub fn Scene.is_turning(self) -> Bool { @phase is :afloat(berg) and berg.turn is not none }

// A slow change is one that takes time to show, which is a lowering or a turn.
pub fn Scene.is_in_slow_change(self) -> Bool { @phase is :lowering(_) or @is_turning() }

pub fn Scene.stand_up(edit self) {
  claim identical(@sketch, old @sketch) and keeps_berg(old self, self)

  if edit @phase is :afloat(berg) { berg.stand_up() }
}

pub fn Scene.advance(edit self, seconds: F64, grip: Grip?) -> ignorable Event? {
  claim identical(@sketch, old @sketch)

  claim if (old self).is_turning() { keeps_berg(old self, self) }

  // The end of a lowering or a turn is always reported, and nothing else is taken for one.
  claim (result is some(:lowered | :stood_up))
    == ((old self).is_in_slow_change() and not @is_in_slow_change())

  // What's launched is what the search kept, unturned, and it begins with the tip on the screen.
  claim if (old @phase) is :searching(replay) and @phase is :afloat(berg) {
    is_launched_from(berg, replay.search.kept, @sketch.value)
  }

  claim if (old @phase) is :lowering(descent) and @phase is :afloat(berg) {
    is_launched_from(berg, descent.kept.value, @sketch.value)
  }

  match edit @phase {
    :afloat(berg) => return berg.advance(seconds, grip: grip)
    :searching(replay) => replay.advance(seconds)
    :lowering(descent) => descent.advance(seconds)
    :drawing | :melted => {}
  }

  match @phase {
    :searching(replay) if replay.showing() is :done => {
      @phase = :afloat(Berg.launch(replay.search.kept, @sketch.lines))
      :launched
    }
    :lowering(descent) if descent.showing() is :done => {
      @phase = :afloat(Berg.launch(descent.kept.value, @sketch.lines))
      :lowered
    }
    else => none
  }
}

spec fn is_launched_from(berg: Berg, kept: Attempt, sketch: Sketch) -> Bool {
  identical(berg.launched_from, some(kept))
    and berg.floe.tilt == 0.0
    and sketch.tip is some(tip)
    and identical(berg.floe.rings.value[0][..tip.points.size], tip.points)
}

// If there was a berg, it's still afloat with the same ice, grooves and old waterlines.
spec fn keeps_berg(before: Scene, after: Scene) -> Bool {
  if before.phase is :afloat(was) {
    after.phase is :afloat(berg)
      and identical(berg.floe.rings, was.floe.rings)
      and identical(berg.grooves, was.grooves)
      and identical(berg.marks.all, was.marks.all)
  } else {
    true
  }
}

// Returns the spot of the ice that was pushed, unless the push missed.
pub fn Scene.push(edit self, place: Point, reach: F64) -> Point? {
  claim identical(@sketch, old @sketch)
  claim if (old self).is_turning() { result is none and identical(self, old self) }

  if edit @phase is :afloat(berg) { berg.push(place, reach) } else { none }
}

pub fn Scene.melt(edit self, brush: Disc) -> Melt {
  claim identical(@sketch, old @sketch)
  claim if result is :missed { identical(self, old self) }
  claim if (old self).is_turning() { result is :missed }

  melt = if edit @phase is :afloat(berg) { berg.melt(brush) } else { Melt.missed }
  if melt is :vanished(_) { @phase = :melted }
  melt
}
