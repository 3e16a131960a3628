// Keeps the work in hand on the device, for the next visit. It's only shown as the page opens, so
// no other tab can change what this one shows.
//
// A change is a stroke, a drag, a sweep or a command that alters the work, and it takes the place
// of any tab's work. Most are kept at once. A slow change, which is a lowering or a turn, counts
// from when it begins but is kept when it finishes.
import page
import widgets/toasts
import ./rules/event { Event }
import ./rules/scene { Scene }
import ./rules/sketch { Sketch }
import ./rules/work { Kept, Work }

// Stages are files, and this is a text. A text is stored at once, so even a quick reload has it.
const key = "work-in-hand"

// An id for the last slow change to be begun in any tab, until some change is kept.
const begun_key = "change-begun"

// Any change in any tab alters one of these ids.
data Latest { kept: Text?, begun: Text? }

// This tab's work, as it was opened or last kept.
var own: Kept? = on_device()

// How things stood once this tab's slow change had begun.
var when_begun: Latest? = none

// The visitor is told once, and not again until something has been kept.
var has_warned = false

pub fn first_scene() -> Scene { @own?.work.scene() else Scene(Sketch()) }

// How a change brought a scene about.
pub type Cause = new_step | undo_or_redo

// Undo or Redo can come back to the middle of a slow change. That's kept at once, as any Undo is,
// and the slow change then begins again.
pub fn note_change(scene: Scene, cause: Cause) {
  claim never uses Storage except [keep_change, begin_slow_change]

  if cause == :undo_or_redo or not scene.is_in_slow_change() { keep_change(scene) }
  if scene.is_in_slow_change() { begin_slow_change() }
}

pub fn note_event(scene: Scene, event: Event) {
  claim never uses Storage except [finish_slow_change, catch_up]

  match event {
    :lowered | :stood_up => finish_slow_change(scene)
    :launched | :rested => catch_up(scene)
  }
}

fn keep_change(scene: Scene) {
  claim never uses Storage except [store, store_begun]

  kept = Kept { change: page.uuid(), work: Work.of(scene) }
  store_begun(none)
  store(kept)
  @own = kept
}

fn begin_slow_change() {
  claim never uses Storage except [latest, store_begun]

  store_begun(page.uuid())
  @when_begun = latest()
}

// It gives way to any change that another tab has made or begun in the meantime.
fn finish_slow_change(scene: Scene) {
  claim never uses Storage except [latest, keep_change]
  claim before keep_change(_) {
    last latest() returned found and some(found) == old @when_begun
  }

  if some(latest()) == @when_begun { keep_change(scene) } else { @own = none }
}

// This only brings the work up to date, and so gives way to a later change in another tab.
fn catch_up(scene: Scene) {
  claim never uses Storage except [on_device, store]
  claim before store(next) {
    last on_device() returned some(found) and found.change == next.change
  }

  earlier = @own else return
  if earlier.work.is_up_to_date(scene) { return }
  kept = Kept { ..earlier, work: Work.of(scene) }
  if on_device() is some(stored) and kept.follows(stored) { store(kept) }
  @own = kept
}

fn latest() -> Latest {
  claim never uses Storage.set

  Latest { kept: on_device()?.change, begun: Storage.get(:local, begun_key) }
}

// If there's no room for the id, a change in another tab still shows in the work that it keeps.
fn store_begun(id: Text?) {
  claim before Storage.set(area, name, _) { area == :local and name == "change-begun" }
  claim Storage.set_file never called

  _ = Storage.set(:local, begun_key, id)
}

fn on_device() -> Kept? {
  claim never uses Storage.set

  Kept.from_text(try Storage.get(:local, key))
}

fn store(kept: Kept) {
  // It writes its own text, and no file, so it can't change or remove a stage.
  claim before Storage.set(area, name, _) { area == :local and name == "work-in-hand" }
  claim Storage.set_file never called

  // An empty page is kept as nothing at all, which works even when there's no room.
  text: Text? = if kept.work is :drawing([]) { none } else { kept.text() }
  if Storage.set(:local, key, text) {
    if text is not none { @has_warned = false }
  } else if not @has_warned {
    toasts.show(
      "Your work can't be kept for next time. This device may have no room left.",
      kind: :warning,
      duration: 10s,
    )
    @has_warned = true
  }
}
