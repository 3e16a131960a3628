// Keeps the work in hand on the device, for the next visit. It's only shown as the page opens, so
// no other tab can change what this one shows.
import page
import widgets/toasts
import ./rules/scene { Scene }
import ./rules/sketch { Sketch }
import ./rules/work { Kept, Work }

// Stages are files, and this is a text. A text is stored at once, so even a quick reload has it.
const key = "work-in-hand"

// An id for the last lowering or turn to be begun in any tab, until some change is kept.
const begun_key = "change-begun"

// Any change in any tab alters one of these ids.
data Latest { kept: Text?, begun: Text? }

// This tab's work, as it was opened or last kept.
var own: Kept? = on_device()

// How things stood once this tab's lowering or turn had begun.
var when_begun: Latest? = none

// The visitor is told once, and not again until something has been kept.
var has_warned = false

pub fn first_scene() -> Scene { @own?.work.scene() else Scene(Sketch()) }

// For a stroke, a drag, a sweep or a command, which takes the place of any tab's work.
pub fn keep_change(scene: Scene) {
  claim never uses Storage except [store, store_begun]

  kept = Kept { change: page.uuid(), work: Work.of(scene) }
  store_begun(none)
  store(kept)
  @own = kept
}

// A lowering or a turn counts as a change from now, though there's nothing to keep until it's over.
pub fn begin_change() {
  claim never uses Storage except [latest, store_begun]

  store_begun(page.uuid())
  @when_begun = latest()
}

// It gives way to any change that another tab has made or begun in the meantime.
pub fn finish_change(scene: Scene) {
  claim never uses Storage except [latest, keep_change]
  claim before keep_change(_) {
    last latest() returned found and some(found) == old @when_begun
  }

  if some(latest()) == @when_begun { keep_change(scene) } else { @own = none }
}

// For a berg's launch or its coming to rest, which give way to a later change in another tab.
pub fn catch_up(scene: Scene) {
  claim never uses Storage except [on_device, store]
  claim before store(next) {
    last on_device() returned some(found) and found.change == next.change
  }

  earlier = @own else return
  if earlier.work.is_up_to_date(scene) { return }
  kept = Kept { ..earlier, work: Work.of(scene) }
  if on_device() is some(stored) and kept.follows(stored) { store(kept) }
  @own = kept
}

fn latest() -> Latest {
  claim never uses Storage.set

  Latest { kept: on_device()?.change, begun: Storage.get(:local, begun_key) }
}

// If there's no room for the id, a change in another tab still shows in the work that it keeps.
fn store_begun(id: Text?) {
  claim before Storage.set(area, name, _) { area == :local and name == "change-begun" }
  claim Storage.set_file never called

  _ = Storage.set(:local, begun_key, id)
}

fn on_device() -> Kept? {
  claim never uses Storage.set

  Kept.from_text(try Storage.get(:local, key))
}

fn store(kept: Kept) {
  // It writes its own text, and no file, so it can't change or remove a stage.
  claim before Storage.set(area, name, _) { area == :local and name == "work-in-hand" }
  claim Storage.set_file never called

  // An empty page is kept as nothing at all, which works even when there's no room.
  text: Text? = if kept.work is :drawing([]) { none } else { kept.text() }
  if Storage.set(:local, key, text) {
    if text is not none { @has_warned = false }
  } else if not @has_warned {
    toasts.show(
      "Your work can't be kept for next time. This device may have no room left.",
      kind: :warning,
      duration: 10s,
    )
    @has_warned = true
  }
}
