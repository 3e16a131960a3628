// The sentence that says what's going on, and what to do next.
import ./hand
import ./rules/berg { Berg }
import ./session

// These are degrees from upright.
const leaning = 8.0
const rolled = 45.0

const how_to_melt = "Rub the ice to melt it. Take enough off its sides, and it will roll."

pub live text = match session.scene.phase {
  :drawing => while_drawing()
  :searching(_) => "Trying shapes under the water, to find one that holds it up…"
  :afloat(berg) => while_afloat(berg)
  :melted => "It's all melted. Undo brings it back, or you can start a new drawing."
}

fn while_drawing() -> Text {
  match session.refusal {
    some(:under_water) => "The sea keeps that part secret. Draw above the water."
    some(:too_small) => "That's too small to be ice. Try a longer line."
    none if session.scene.sketch.tip is none =>
      "Draw anything above the water. The sea will work out the rest."
    none => "Add more lines if you like, and then find the rest."
  }
}

// These go by how the berg really lies, and not by what was expected of it.
fn while_afloat(berg: Berg) -> Text {
  tilt = berg.floe.degrees_from_upright()
  if berg.share_left() < 1.0 { return while_melting(berg, tilt) }

  if not berg.was_accepted and tilt > rolled {
    "No shape we tried could hold that up, so over it went. A wider base would help."
  } else if not berg.was_accepted {
    "No shape we tried would keep that steady and upright. Watch what it does…"
  } else if tilt > rolled or (tilt > leaning and berg.has_resettled()) {
    "That was more than a small push! It has found another way to float."
  } else if hand.tool == :melt {
    how_to_melt
  } else {
    "It floats, just as you drew it! Give it a push, or melt it with the warm brush."
  }
}

fn while_melting(berg: Berg, tilt: F64) -> Text {
  if tilt > rolled and not berg.stripes().is_empty() {
    "It rolled over! Each stripe is a place where the waterline used to be."
  } else if tilt > rolled {
    "It rolled over, to find a new way to float."
  } else if hand.tool == :melt {
    how_to_melt
  } else {
    "Give it a push. Is it as steady as it was?"
  }
}
