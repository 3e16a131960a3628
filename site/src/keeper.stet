// Keeps the work in hand on the device, for the next visit. It's only shown as the page opens, so
// no other tab can change what this one shows.
import page
import widgets/toasts
import ./rules/scene { Scene }
import ./rules/sketch { Sketch }
import ./rules/work { Kept, Work }

// Stages are files, and this is a text. A text is stored at once, so even a quick reload has it.
const key = "work-in-hand"

// This tab's work, as it was opened or last kept.
var own: Kept? = on_device()

// The visitor is told once, and not again until something has been kept.
var has_warned = false

pub fn first_scene() -> Scene { @own?.work.scene() else Scene(Sketch()) }

// For a stroke, a drag, a sweep or a command, which takes the place of any tab's work.
pub fn keep_change(scene: Scene) {
  claim never uses Storage except [store]

  kept = Kept { change: page.uuid(), work: Work.of(scene) }
  store(kept)
  @own = kept
}

// For a berg's launch or its coming to rest, which give way to a later change in another tab.
pub fn catch_up(scene: Scene) {
  claim never uses Storage except [on_device, store]
  claim before store(next) {
    last on_device() returned some(found) and found.change == next.change
  }

  earlier = @own else return
  if earlier.work.is_up_to_date(scene) { return }
  kept = Kept { ..earlier, work: Work.of(scene) }
  if on_device() is some(stored) and kept.follows(stored) { store(kept) }
  @own = kept
}

fn on_device() -> Kept? {
  claim never uses Storage.set

  Kept.from_text(try Storage.get(:local, key))
}

fn store(kept: Kept) {
  // It writes its own text, and no file, so it can't change or remove a stage.
  claim before Storage.set(area, name, _) { area == :local and name == "work-in-hand" }
  claim Storage.set_file never called

  // An empty page is kept as nothing at all, which works even when there's no room.
  text: Text? = if kept.work is :drawing([]) { none } else { kept.text() }
  if Storage.set(:local, key, text) {
    if text is not none { @has_warned = false }
  } else if not @has_warned {
    toasts.show(
      "Your work can't be kept for next time. This device may have no room left.",
      kind: :warning,
      duration: 10s,
    )
    @has_warned = true
  }
}
