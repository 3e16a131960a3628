// The sentence that says what's going on, and what to do next.
import ./berg { Berg }
import ./pen { Refusal }
import ./scene { Scene }
import ./textbook { floats_as_drawn }
import ./tool { Tool }

// These are degrees from upright.
const leaning = 8.0
const rolled = 45.0

const how_to_melt = "Rub the ice to melt it. Take enough off its sides, and it will roll."

// Why a stroke made no ice, or why a drawing wasn't lowered.
pub type Setback = stroke_refused(Refusal) | no_depth

pub fn caption_for(scene: Scene, setback: Setback?, tool: Tool) -> Text {
  // Only a berg that was accepted, and is still whole and the right way up, is said to float.
  claim if result.contains("floats") {
    scene.phase is :afloat(berg)
      and berg.was_accepted
      and not berg.has_melted()
      and not (berg.floe.degrees_from_upright() > 45.0)
  }

  // It really does hold itself up, wherever it came from.
  claim if result.contains("floats") and scene.phase is :afloat(berg) {
    berg.floe.rings.value is [outline] and floats_as_drawn(outline)
  }

  // Unless it's from a saved stage, it has the tip that was drawn.
  claim if result.contains("floats")
      and scene.phase is :afloat(berg)
      and berg.launched_from is not none {
    scene.sketch.tip is some(tip)
      and berg.floe.rings.value is [outline]
      and identical(outline[..tip.points.size], tip.points)
  }

  // It's only said to be as it was drawn if none of the drawing is sunk, rounding aside.
  claim if result.contains("just as you drew it") {
    every line in scene.sketch.lines {
      every spot in line { not (spot.y > 0.01) }
    }
  }

  // A berg that's whole is called a failure just when it was rejected.
  claim result.starts_with("No shape we tried")
    == (scene.phase is :afloat(berg) and not berg.was_accepted and not berg.has_melted())

  // Nothing is said to have gone over unless it has.
  claim if result.contains("over it went") or result.contains("rolled over") {
    scene.phase is :afloat(berg) and berg.floe.degrees_from_upright() > 45.0
  }

  match scene.phase {
    :drawing => while_drawing(scene, setback, tool)
    :lowering(_) => "Lowering your drawing into the sea…"
    :searching(_) => "Trying shapes under the water, to find one that holds it up…"
    :afloat(berg) => while_afloat(berg, scene.sketch.is_partly_sunk(), setback, tool)
    :melted => "It's all melted. Undo brings it back, or you can start a new drawing."
  }
}

fn while_drawing(scene: Scene, setback: Setback?, tool: Tool) -> Text {
  claim not result.starts_with("No shape we tried")
  claim not result.contains("over it went") and not result.contains("rolled over")

  if scene.sketch.is_all_sunk() {
    return "Your drawing is all under the water. Use Move to lift it."
  }

  match setback {
    some(:stroke_refused(:under_water)) => "The sea keeps that part secret. Draw above the water."
    some(:stroke_refused(:too_small)) => "That's too small to be ice. Try a longer line."
    _ if scene.sketch.tip is none and tool != :pen =>
      "Draw anything above the water. Choose the Pen first."
    _ if scene.sketch.tip is none =>
      "Draw anything above the water. The sea will work out the rest."
    else => "Add more lines if you like, and then find the rest."
  }
}

// These go by how the berg really lies, and not by what was expected of it.
fn while_afloat(berg: Berg, is_partly_sunk: Bool, setback: Setback?, tool: Tool) -> Text {
  tilt = berg.floe.degrees_from_upright()
  if berg.has_melted() { return while_melting(berg, tilt, tool) }

  if not berg.was_accepted and setback == :no_depth {
    "No shape we tried could hold that up, and no depth would do. A wider base would help."
  } else if not berg.was_accepted and tilt > rolled {
    "No shape we tried could hold that up, so over it went. A wider base would help, or press Lower it."
  } else if not berg.was_accepted {
    "No shape we tried would keep that steady and upright. Watch what it does…"
  } else if tilt > rolled or (tilt > leaning and berg.has_resettled()) {
    "That was more than a small push! It has found another way to float."
  } else if tool == :melt {
    how_to_melt
  } else if is_partly_sunk {
    "It floats with part of your drawing under water! Give it a push, or melt it with the warm brush."
  } else {
    "It floats, just as you drew it! Give it a push, or melt it with the warm brush."
  }
}

fn while_melting(berg: Berg, tilt: F64, tool: Tool) -> Text {
  if tilt > rolled and not berg.stripes().is_empty() {
    "It rolled over! Each stripe is a place where the waterline used to be."
  } else if tilt > rolled {
    "It rolled over, to find a new way to float."
  } else if tool == :melt {
    how_to_melt
  } else {
    "Give it a push. Is it as steady as it was?"
  }
}
