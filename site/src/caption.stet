// The sentence that says what's going on, and what to do next.
import ./hand
import ./rules/berg { Berg }
import ./session

// A berg that's further than this from upright, in degrees, has rolled over.
const rolled = 45.0

pub live text = match session.phase {
  :drawing => while_drawing()
  :searching(_) => "Trying shapes under the water, to find one that holds it up…"
  :afloat(berg) => while_afloat(berg)
  :melted => "It's all melted. Undo brings it back, or you can start a new drawing."
}

fn while_drawing() -> Text {
  match session.refusal {
    some(:under_water) => "The sea keeps that part secret. Draw above the water."
    some(:too_small) => "That's too small to be ice. Try a longer line."
    none if session.sketch.tip is none =>
      "Draw anything above the water. The sea will work out the rest."
    none => "Add more lines if you like, and then find the rest."
  }
}

fn while_afloat(berg: Berg) -> Text {
  is_whole = berg.share_left() >= 1.0
  has_rolled = berg.floe.degrees_from_upright() > rolled
  if is_whole and not berg.was_accepted {
    "No shape we tried could hold that up, so over it goes. A wider base would help."
  } else if is_whole and has_rolled {
    "That was more than a small push! It rolled over."
  } else if is_whole and hand.tool == :push {
    "It floats, just as you drew it! Give it a push, or melt it with the warm brush."
  } else if has_rolled and berg.stripes().is_empty() {
    "It rolled over, to find a new way to float."
  } else if has_rolled {
    "It rolled over! Each stripe is a place where the waterline used to be."
  } else {
    "Rub the ice to melt it. Take enough off its sides, and it will roll."
  }
}
