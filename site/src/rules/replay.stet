// A search takes no time at all, so it's played back slowly enough to watch.
import ./fitting { Attempt, Search }

const seconds_per_attempt = 0.4
pub const seconds_to_fade_in = 1.3

pub type Replay { pub readonly search: Frozen<Search>, seconds: F64 }

// `progress` runs from 0 to 1.
pub type Showing = rejecting(index: Int, progress: F64) | revealing(progress: F64) | done

pub fn Replay.new(take search: Search) -> Replay {
  Replay { search: Frozen.of(search), seconds: 0.0 }
}

pub fn Replay.advance(edit self, seconds: F64) { @seconds += seconds }

pub fn Replay.showing(self) -> Showing {
  turns = @seconds / seconds_per_attempt
  index = turns.floor().to_int_clamped(0, @search.rejected.size)
  if index < @search.rejected.size { return :rejecting(index, turns - F64(index)) }

  faded = (@seconds - F64(index) * seconds_per_attempt) / seconds_to_fade_in
  if faded < 1.0 { :revealing(faded) } else { :done }
}

pub fn Replay.on_show(self) -> read Attempt {
  if @showing() is :rejecting(index, _) { @search.rejected[index] } else { @search.kept }
}
