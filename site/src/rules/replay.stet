// A search takes no time at all, so it's played back slowly enough to watch.
import ./fitting { Attempt, Search }
import ./sketch { Sketch }

const seconds_per_attempt = 0.4
const seconds_to_lower = 1.4
const seconds_to_fade_in = 1.3

// A drawing as it was before it was lowered, and how far down it went.
pub data Descent { from: Frozen<Sketch>, depth: F64 }

pub type Replay {
  pub readonly search: Frozen<Search>,
  pub readonly descent: Descent?,
  seconds: F64,
}

// `progress` runs from 0 to 1.
pub type Showing =
  | lowering(progress: F64)
  | rejecting(index: Int, progress: F64)
  | revealing(progress: F64)
  | done

pub fn Replay.new(take search: Search, take descent: Descent? = none) -> Replay {
  Replay { search: Frozen.of(search), descent, seconds: 0.0 }
}

pub fn Replay.advance(edit self, seconds: F64) { @seconds += seconds }

// A lowering shows the drawing going down, in place of the shapes that were rejected.
pub fn Replay.rejects_shown(self) -> [Attempt] {
  @search.rejected[..if @descent is none { @search.rejected.size } else { 0 }]
}

pub fn Replay.showing(self) -> Showing {
  lead = if @descent is none { 0.0 } else { seconds_to_lower }
  if @seconds < lead { return :lowering(@seconds / lead) }

  turns = @seconds / seconds_per_attempt
  index = turns.floor().to_int_clamped(0, @rejects_shown().size)
  if index < @rejects_shown().size { return :rejecting(index, turns - F64(index)) }

  faded = (@seconds - lead - F64(index) * seconds_per_attempt) / seconds_to_fade_in
  if faded < 1.0 { :revealing(faded) } else { :done }
}

pub fn Replay.on_show(self) -> read Attempt {
  if @showing() is :rejecting(index, _) { @search.rejected[index] } else { @search.kept }
}
