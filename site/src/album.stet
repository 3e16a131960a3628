// The stages that have been saved in this browser.
import json { Json }
import page
import storage
import widgets/toasts
import ./rules/berg { Berg }
import ./rules/stage { Stage }

// `number` counts up as stages are saved.
pub data Saved { number: u32, stage: Stage }
Saved is Json

pub data Entry { key id: Text, number: Int, stage: Stage, berg: Berg }

live records = storage.records<Saved>("stages")

// A stage that's removed may yet be put back, so its number isn't given to another.
var highest_removed: u32 = 0

// The newest comes first. One that's damaged is left out, but stays in storage.
pub live entries = @records.all
  .map((id, saved) => Berg.from_stage(saved.stage)
    .map(berg => Entry { id, number: saved.number, stage: saved.stage, berg }))
  .filter_map(entry => entry)
  .sorted_by(entry => -entry.number)

pub live is_ready = not @records.is_loading

pub fn save(berg: Berg) {
  if @entries.first_where(entry => entry.berg.looks_like(berg)) is some(twin) {
    toasts.show("That's already saved, as stage {twin.number}.", duration: 3s)
    return
  }

  highest = @records.all.values().map(saved => saved.number).max() else 0
  number = max(highest, @highest_removed) + 1
  @records.set(page.uuid(), Saved { number, stage: berg.stage() })
  toasts.show("Saved as stage {number}.", kind: :success, duration: 2s)
}

pub action remove(id: Text) {
  overlap if running

  saved = copy (@records.all.get(id) else return)
  @records.remove(id)
  @highest_removed = max(@highest_removed, saved.number)
  if await toasts.show_with_button("Stage {saved.number} removed.", "Put it back") {
    @records.set(id, saved)
  }
}
