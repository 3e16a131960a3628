// A lowering takes no time at all, so the drawing is shown going down before its berg is launched.
import ./easing { eased }
import ./fitting { Attempt }
import ./replay { seconds_to_fade_in }
import ./sketch { Sketch }

const seconds_to_go_down = 1.4

// `from` is the drawing as it was, and `kept` has the underside that holds it up at `depth`.
pub type Descent {
  pub readonly from: Frozen<Sketch>,
  pub readonly depth: F64,
  pub readonly kept: Frozen<Attempt>,
  seconds: F64,
}

// `progress` runs from 0 to 1.
pub type Showing = going_down(depth_so_far: F64) | revealing(progress: F64) | done

pub fn Descent.new(take from: Frozen<Sketch>, depth: F64, take kept: Attempt) -> Descent {
  Descent { from, depth, kept: Frozen.of(kept), seconds: 0.0 }
}

pub fn Descent.advance(edit self, seconds: F64) { @seconds += seconds }

pub fn Descent.showing(self) -> Showing {
  if @seconds < seconds_to_go_down {
    return :going_down(@depth * eased(@seconds / seconds_to_go_down))
  }

  faded = (@seconds - seconds_to_go_down) / seconds_to_fade_in
  if faded < 1.0 { :revealing(faded) } else { :done }
}
