// The stages that have been saved in this browser.
import json { Json }
import page
import storage
import widgets/toasts
import ./rules/berg { Berg }
import ./rules/stage { Stage }

// `number` counts up as stages are saved.
pub data Saved { number: u32, stage: Stage }
Saved is Json

pub data Entry { key id: Text, number: Int, stage: Stage, berg: Berg }

live records = storage.records<Saved>("stages")

// A stage that's removed may yet be put back, so its number isn't given to another.
var highest_removed: u32 = 0

// The newest comes first. One that's damaged is left out, but stays in storage.
pub live entries = @records.all
  .map((id, saved) => Berg.from_stage(saved.stage)
    .map(berg => Entry { id, number: saved.number, stage: saved.stage, berg }))
  .filter_map(entry => entry)
  .sorted_by(entry => -entry.number)

pub live is_ready = not @records.is_loading

// A stage that finds no room stays on the shelf, where it can be downloaded. Saving it again is
// another try.
pub action save(berg: Berg) {
  restart if running

  twin: read Entry? = @entries.first_where(entry => entry.berg.looks_like(berg))
  if twin is some(entry) and @records.is_saved {
    toasts.show("That's already saved, as stage {entry.number}.", duration: 3s)
    return
  }

  id = twin?.id else page.uuid()
  saved = @records.all.get(id) else Saved { number: next_number(), stage: berg.stage() }
  @records.set(id, saved)
  await race(() => await until @records.is_saved, () => await until_refused())
  if not @records.all.has(id) { return }
  if @records.is_saved {
    toasts.show("Saved as stage {saved.number}.", kind: :success, duration: 2s)
  } else {
    toasts.show("Stage {saved.number} isn't saved. Make room, and try again.", kind: :error)
  }
}

// `has_failed` may be left from an earlier try, so this one is given a moment to work.
fn until_refused() {
  await sleep(1s)
  await until @records.has_failed
}

fn next_number() -> u32 {
  highest = @records.all.values().map(saved => saved.number).max() else 0
  max(highest, @highest_removed).saturating_add(1)
}

pub action remove(id: Text) {
  overlap if running

  saved = copy (@records.all.get(id) else return)
  @records.remove(id)
  @highest_removed = max(@highest_removed, saved.number)
  if await toasts.show_with_button("Stage {saved.number} removed.", "Put it back") {
    @records.set(id, saved)
  }
}
