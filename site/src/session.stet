// What's in the sea, and the changes that can be made to it and undone.
import extra/undo
import ./keeper
import ./rules/bite { Disc }
import ./rules/caption { Setback }
import ./rules/debris { Chip, Debris, Puff }
import ./rules/floe { Grip }
import ./rules/line { Line }
import ./rules/plane { Point, heading }
import ./rules/samples { Sample }
import ./rules/scene { Scene }
import ./rules/sketch { Sketch }
import ./rules/stage { Stage }

pub var scene = keeper.first_scene()
var history = undo.History<Scene>.new(max_steps: 100)

// Whether the brush has bitten since it was last lifted. Half a sweep isn't kept.
var is_mid_sweep = false

pub var debris = Debris {}

// Why the last stroke or lowering did nothing, if it didn't.
pub var setback: Setback? = none

pub live can_undo = @history.can_undo()
pub live can_redo = @history.can_redo()

pub fn add_stroke(stroke: Line) {
  var changed = @scene.sketch.value
  changed.add_stroke(stroke) catch reason {
    @setback = :stroke_refused(reason)
    return
  }

  change_to(Scene(changed))
}

pub fn change_lines(take lines: List<Line>) {
  if lines != @scene.sketch.lines { change_to(Scene(Sketch.from_lines(lines))) }
}

pub fn start_afresh() { change_to(Scene(Sketch())) }
pub fn draw_sample(sample: Sample) { change_to(Scene(sample.sketch())) }
pub fn return_to_drawing() { change_to(Scene(@scene.sketch.value)) }
pub fn resume(stage: Stage) { change_to(Scene.from_stage(stage) else return) }

pub fn find_underside() {
  change_to(@scene.searching(Random.below(1_000_000_000)) else return)
}

// Returns whether some depth would do.
pub fn lower() -> Bool {
  next = @scene.lowered(Random.below(1_000_000_000)) else {
    @setback = :no_depth
    return false
  }

  change_to(next)
  true
}

// It's still the same berg, so nothing is cleared away, and any loose pieces go on floating.
pub fn stand_up() {
  var next = @scene
  next.stand_up()
  take_step(next)
}

// Returns the spot of the ice that was pushed, unless the push missed.
pub fn push(place: Point, reach: F64) -> Point? { @scene.push(place, reach) }

// Returns whether any ice melted. A whole sweep of the brush is one step to undo, so only its first
// bite `begins_step`.
pub fn melt(brush: Disc, begins_step: Bool) -> Bool {
  var next = @scene
  loose = match next.melt(brush) {
    :missed => return false
    :shrank(pieces) | :vanished(pieces) => pieces
  }

  if begins_step { @history.record(@scene) }
  @scene = next
  @is_mid_sweep = true
  @debris.chips.append(loose.map(floe => Chip { floe }))
  @debris.puffs.push(Puff {
    place: brush.center + heading(F64(Random.below(360)).to_radians()) * brush.radius * 0.8,
    size: brush.radius * (0.06 + F64(Random.below(12)) / 100.0),
  })

  true
}

pub fn end_sweep() {
  if @is_mid_sweep { keeper.note_change(@scene, :new_step) }
  @is_mid_sweep = false
}

pub fn advance(seconds: F64, grip: Grip?) {
  @debris.advance(seconds)
  event = @scene.advance(seconds, grip) else return
  if not @is_mid_sweep { keeper.note_event(@scene, event) }
}

pub fn step_back() {
  var earlier = copy @scene
  if @history.undo(edit earlier) { come_back_to(earlier) }
}

pub fn step_forward() {
  var later = copy @scene
  if @history.redo(edit later) { come_back_to(later) }
}

fn change_to(take next: Scene) {
  clear_away()
  take_step(next)
}

fn take_step(take next: Scene) {
  @history.record(@scene)
  show(next, :new_step)
}

fn come_back_to(take other: Scene) {
  clear_away()
  show(other, :undo_or_redo)
}

// Every change but a sweep of the brush comes through here, so the keeper hears of each.
fn show(take next: Scene, cause: keeper.Cause) {
  @scene = next
  keeper.note_change(@scene, cause)
}

fn clear_away() {
  @debris = Debris {}
  @setback = none
}
