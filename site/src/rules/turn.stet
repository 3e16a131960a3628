// The way that a berg is carried round, to stand as it was drawn.
import ./buoyancy { Waterline, floating_at }
import ./easing { eased }
import ./floe { Floe }
import ./shape { Ring }

const seconds_to_turn = 1.0

// `from` is how the berg lay, and `lean` is its tilt the short way round. It may have been bobbing,
// and `lifted` is how far above its floating depth it was.
pub type Turn { pub readonly from: Waterline, lean: F64, lifted: F64, seconds: F64 = 0.0 }

pub fn Turn.new(floe: Floe) -> Turn {
  from = floe.waterline()
  lifted = from.level - floating_at(floe.rings.value, from.tilt).level
  Turn { from, lean: floe.lean(), lifted }
}

pub fn Turn.advance(edit self, seconds: F64) { @seconds += seconds }

pub fn Turn.is_over(self) -> Bool { @seconds >= seconds_to_turn }

// How the berg lies now. It starts and stops gently, and the water bears it on the way.
pub fn Turn.waterline(self, rings: [Ring]) -> Waterline {
  if @is_over() { return floating_at(rings, 0.0) }

  share_left = 1.0 - eased(@seconds / seconds_to_turn)
  floating = floating_at(rings, @lean * share_left)
  Waterline { ..floating, level: floating.level + @lifted * share_left }
}
