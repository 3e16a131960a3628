// A drawing, and what has become of it. The page shows one of these at a time, and Undo brings back
// an earlier one, so its claims hold whatever a visitor does.
import ./berg { Berg, Melt }
import ./bite { Disc }
import ./fitting { search }
import ./floe { Grip }
import ./plane { Point }
import ./replay { Replay }
import ./sketch { Sketch }
import ./stage { Stage }

pub type Phase = drawing | searching(Replay) | afloat(Berg) | melted

pub type Scene { pub readonly sketch: Frozen<Sketch>, pub readonly phase: Phase }
  // The undersides that are tried are for this drawing's tip.
  claim if @phase is :searching(replay) { identical(@sketch.tip, some(replay.search.kept.tip)) }
  // The berg has this drawing's lines. Unless it's from a saved stage, it was fitted to its tip.
  claim if @phase is :afloat(berg) { identical(berg.grooves.value, @sketch.lines) }
  claim if @phase is :afloat(berg) and berg.launched_from is some(attempt) {
    identical(@sketch.tip, some(attempt.tip))
  }

pub fn Scene.new(take sketch: Sketch) -> Scene {
  claim identical(result.sketch.value, sketch) and result.phase is :drawing

  Scene { sketch: Frozen.of(sketch), phase: :drawing }
}

pub fn Scene.from_stage(stage: Stage) -> Scene? {
  claim if Berg.from_stage(stage) is some(berg) {
    result is some(scene) and identical(scene.phase, Phase.afloat(berg))
  } else {
    result is none
  }

  berg = try Berg.from_stage(stage)
  Scene { sketch: Frozen.of(Sketch.from_lines(stage.grooves)), phase: :afloat(berg) }
}

// The same drawing, at the start of a new search. It's none if nothing has been drawn.
pub fn Scene.searching(self, seed: Int) -> Scene? {
  claim (result is none) == (@sketch.tip is none)
  claim if result is some(scene) {
    identical(scene.sketch, @sketch) and scene.phase is :searching(_)
  }

  Scene { sketch: @sketch, phase: :searching(Replay(search(try @sketch.tip, seed))) }
}

// Returns whether a berg has just been launched, or has lain still for a while.
pub fn Scene.advance(edit self, seconds: F64, grip: Grip?) -> ignorable Bool {
  claim identical(@sketch, old @sketch)

  // What's launched is what the search kept, unturned, and it begins with the tip on the screen.
  claim if (old @phase) is :searching(replay) and @phase is :afloat(berg) {
    identical(berg.launched_from, some(replay.search.kept))
      and berg.floe.tilt == 0.0
      and @sketch.tip is some(tip)
      and identical(berg.floe.rings.value[0][..tip.points.size], tip.points)
  }

  if edit @phase is :afloat(berg) { return berg.advance(seconds, grip: grip) }
  if edit @phase is :searching(replay) { replay.advance(seconds) }
  if @phase is :searching(replay) and replay.showing() is :done {
    @phase = :afloat(Berg.launch(replay.search.kept, @sketch.lines))
    return true
  }

  false
}

// Returns the spot of the ice that was pushed, unless the push missed.
pub fn Scene.push(edit self, place: Point, reach: F64) -> Point? {
  claim identical(@sketch, old @sketch)

  if edit @phase is :afloat(berg) { berg.push(place, reach) } else { none }
}

pub fn Scene.melt(edit self, brush: Disc) -> Melt {
  claim identical(@sketch, old @sketch)
  claim if result is :missed { identical(self, old self) }

  melt = if edit @phase is :afloat(berg) { berg.melt(brush) } else { Melt.missed }
  if melt is :vanished(_) { @phase = :melted }
  melt
}
