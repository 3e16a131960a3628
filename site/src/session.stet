// What's in the sea, and the changes that can be made to it and undone.
import extra/undo
import ./rules/berg { Berg }
import ./rules/bite { Disc }
import ./rules/debris { Chip, Debris, Puff }
import ./rules/fitting { search }
import ./rules/floe { Grip }
import ./rules/line { Line }
import ./rules/plane { Point, heading }
import ./rules/replay { Replay }
import ./rules/samples { Sample }
import ./rules/sketch { Refusal, Sketch }

pub type Phase = drawing | searching(Replay) | afloat(Berg) | melted

// Undo brings back both of these.
pub var sketch = Sketch()
pub var phase = Phase.drawing
var history = undo.History<(Sketch, Phase)>.new(max_steps: 100)

pub var debris = Debris {}

// Why the last stroke made no ice, if it didn't.
pub var refusal: Refusal? = none

pub live can_undo = @history.can_undo()
pub live can_redo = @history.can_redo()

pub fn add_stroke(stroke: Line) {
  var changed = @sketch
  changed.add_stroke(stroke) catch reason {
    @refusal = reason
    return
  }

  change_to(changed, :drawing)
}

pub fn start_afresh() { change_to(Sketch(), :drawing) }
pub fn draw_sample(sample: Sample) { change_to(sample.sketch(), :drawing) }
pub fn return_to_drawing() { change_to(@sketch, :drawing) }

pub fn resume(berg: Berg) {
  change_to(Sketch.from_lines(berg.grooves.value), :afloat(berg))
}

pub fn find_underside() {
  tip = @sketch.tip else return
  change_to(@sketch, :searching(Replay(search(tip, Random.below(1_000_000_000)))))
}

// Returns the spot of the ice that was pushed, unless the push missed.
pub fn push(place: Point, reach: F64) -> Point? {
  if edit @phase is :afloat(berg) { berg.push(place, reach) } else { none }
}

// Returns whether any ice melted. A whole sweep of the brush is one step to undo, so only its first
// bite `begins_step`.
pub fn melt(brush: Disc, begins_step: Bool) -> Bool {
  :afloat(before) = @phase else return false
  var berg = before
  (next, loose) = match berg.melt(brush) {
    :missed => return false
    :shrank(pieces) => (Phase.afloat(berg), pieces)
    :vanished(pieces) => (Phase.melted, pieces)
  }

  if begins_step { @history.record((@sketch, @phase)) }
  @phase = next
  @debris.chips.append(loose.map(floe => Chip { floe }))
  @debris.puffs.push(Puff {
    place: brush.center + heading(F64(Random.below(360)).to_radians()) * brush.radius * 0.8,
    size: brush.radius * (0.06 + F64(Random.below(12)) / 100.0),
  })

  true
}

pub fn advance(seconds: F64, grip: Grip?) {
  @debris.advance(seconds)
  if edit @phase is :afloat(berg) { berg.advance(seconds, grip: grip) }
  if edit @phase is :searching(replay) { replay.advance(seconds) }
  if @phase is :searching(replay) and replay.showing() is :done {
    @phase = :afloat(Berg.launch(replay.search.kept, @sketch.lines))
  }
}

pub fn step_back() {
  var state = copy (@sketch, @phase)
  if @history.undo(edit state) { show(state.0, state.1) }
}

pub fn step_forward() {
  var state = copy (@sketch, @phase)
  if @history.redo(edit state) { show(state.0, state.1) }
}

fn change_to(take next_sketch: Sketch, take next_phase: Phase) {
  @history.record((@sketch, @phase))
  show(next_sketch, next_phase)
}

fn show(take next_sketch: Sketch, take next_phase: Phase) {
  @sketch = next_sketch
  @phase = next_phase
  @debris = Debris {}
  @refusal = none
}
