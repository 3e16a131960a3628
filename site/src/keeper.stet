// Keeps the work in hand on the device, for the next visit. It's only shown as the page opens, so
// no other tab can change what this one shows.
import page
import ./rules/scene { Scene }
import ./rules/sketch { Sketch }
import ./rules/work { Kept, Work }

// Stages are files, and this is a text. A text is stored at once, so even a quick reload has it.
const key = "work-in-hand"

// This tab's work, as it was opened or last kept.
var own: Kept? = on_device()

pub fn first_scene() -> Scene { @own?.work.scene() else Scene(Sketch()) }

// For a stroke, a sweep of the brush or a command, which takes the place of any tab's work.
pub fn keep_change(scene: Scene) {
  kept = Kept { change: page.uuid(), work: Work.of(scene) }
  store(kept)
  @own = kept
}

// For a berg's launch or its coming to rest, which give way to a later change in another tab.
pub fn catch_up(scene: Scene) {
  earlier = @own else return
  if earlier.work.is_up_to_date(scene) { return }
  kept = Kept { ..earlier, work: Work.of(scene) }
  if on_device() is some(stored) and kept.follows(stored) { store(kept) }
  @own = kept
}

fn on_device() -> Kept? { Kept.from_text(try Storage.get(:local, key)) }

fn store(kept: Kept) { _ = Storage.set(:local, key, kept.text()) }
