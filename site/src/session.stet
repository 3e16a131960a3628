// What's in the sea, and the changes that can be made to it and undone.
import extra/undo
import ./rules/line { Line }
import ./rules/samples { Sample }
import ./rules/sketch { Refusal, Sketch }

pub var sketch = Sketch()
var history = undo.History<Sketch>.new(max_steps: 100)

// Why the last stroke made no ice, if it didn't.
pub var refusal: Refusal? = none

pub live can_undo = @history.can_undo()
pub live can_redo = @history.can_redo()

pub fn add_stroke(stroke: Line) {
  var changed = @sketch
  changed.add_stroke(stroke) catch reason {
    @refusal = reason
    return
  }

  change_to(changed)
}

pub fn start_afresh() { change_to(Sketch()) }
pub fn draw_sample(sample: Sample) { change_to(sample.sketch()) }

pub fn step_back() {
  @history.undo(edit @sketch)
  @refusal = none
}

pub fn step_forward() {
  @history.redo(edit @sketch)
  @refusal = none
}

fn change_to(take next: Sketch) {
  @history.record(replace(edit @sketch, next))
  @refusal = none
}
