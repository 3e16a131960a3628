// What the warm brush leaves behind: loose pieces of ice, and puffs of steam or bubbles.
import ./floe { Floe }
import ./plane { Point, point }

// A loose piece floats by the same rules as the berg, and passes in front of it until it's gone.
const chip_seconds = 4.0
const puff_seconds = 1.4

// `life` runs down from 1 to 0.
pub data Chip { floe: Floe, life: F64 = 1.0 }
pub data Puff { place: Point, size: F64, life: F64 = 1.0 }

pub data Debris { chips: List<Chip> = [], puffs: List<Puff> = [] }

pub fn Debris.advance(edit self, seconds: F64) {
  for edit chip in @chips {
    chip.floe.advance(seconds)
    chip.life -= seconds / chip_seconds
  }

  for edit puff in @puffs {
    puff.place += point(0.0, -puff.size * 16.0 * seconds)
    puff.life -= seconds / puff_seconds
  }

  @chips.retain(chip => chip.life > 0.0)
  @puffs.retain(puff => puff.life > 0.0)
}
