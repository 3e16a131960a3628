// The sea marks the ice wherever a berg rests, and the marks show as stripes once it has moved on.
import json { Json }
import math { pi, tau }
import ./buoyancy { Waterline, displaced, floating_at, is_steady_at }
import ./floe { Floe }

const most_marks = 12
const seconds_to_mark = 0.8

// Two waterlines count as one unless they differ by this many degrees, or by this share of the
// berg's size.
const least_turn = 4.0
const least_rise = 0.025

// Marks are numbered from 0 as they're made, so that each keeps its color.
pub data Mark { number: Int, waterline: Waterline }
pub Mark is Json

// `strength` runs up to 1, so that a stripe fades in as it leaves the surface.
pub data Stripe { mark: Mark, strength: F64 }

pub type Marks { pub readonly all: List<Mark>, seconds_at_rest: F64 = 0.0 }
  claim @all.size <= most_marks

pub fn Marks.of(marks: [Mark]) -> Marks {
  claim identical(result.all, marks[max(marks.size - 12, 0)..])

  Marks { all: marks[max(marks.size - most_marks, 0)..].list() }
}

// Call this as time passes. It returns true each time that the berg has lain still for a while. One
// that's being held isn't at rest, however still it is.
pub fn Marks.watch(edit self, floe: Floe, seconds: F64, is_held: Bool) -> ignorable Bool {
  claim if result { floe.is_still() and not is_held } else { identical(@all, old @all) }

  // A new mark is where the berg floats now, and only the oldest of 12 ever makes way for it.
  spec kept = (old @all)[max(old @all.size - 11, 0)..]
  claim identical(@all, old @all)
    or (floe.is_still()
      and is_steady_at(floe.rings.value, floe.tilt)
      and not is_held
      and @all.size == kept.size + 1
      and identical(@all[..kept.size], kept)
      and identical(@all[kept.size].waterline, floating_at(floe.rings.value, floe.tilt)))

  @seconds_at_rest = if floe.is_still() and not is_held { @seconds_at_rest + seconds } else { 0.0 }
  if @seconds_at_rest < seconds_to_mark { return false }

  @seconds_at_rest = 0.0
  waterline = floating_at(floe.rings.value, floe.tilt)
  is_new = @all.all(mark => separation(floe, mark.waterline, waterline) > 1.0)

  // A berg is all but still at the far end of a slow swing too, and at the start of a slow roll.
  if is_new and is_steady_at(floe.rings.value, floe.tilt) {
    number = (@all.last()?.number else -1) + 1
    self = Marks.of(@all + [Mark { number, waterline }])
  }

  true
}

pub fn Marks.interrupt_rest(edit self) { @seconds_at_rest = 0.0 }

// The marks that are away from the surface, and that still have some ice to show on.
pub fn Marks.stripes(self, floe: Floe) -> List<Stripe> {
  @all
    .filter(mark => crosses(floe, mark.waterline))
    .map(mark => {
      away = separation(floe, mark.waterline, floe.waterline())
      Stripe { mark, strength: min((away - 1.0) * 2.0, 1.0) }
    })
    .filter(stripe => stripe.strength > 0.0)
}

// It's over 1 if the two lines can be told apart.
pub fn separation(floe: Floe, a: Waterline, b: Waterline) -> F64 {
  turn = ((a.tilt - b.tilt + pi).floor_mod(tau) - pi).abs().to_degrees()
  rise = (a.place(floe.bulk.center).y - b.place(floe.bulk.center).y).abs()
  max(turn / least_turn, rise / (floe.size() * least_rise))
}

fn crosses(floe: Floe, waterline: Waterline) -> Bool {
  share_under = displaced(floe.rings.value, waterline).area / floe.bulk.area
  0.001 < share_under < 0.999
}
