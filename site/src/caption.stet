// The sentence that says what's going on, and what to do next.
import ./rules/berg { Berg }
import ./session

pub live text = match session.phase {
  :drawing => while_drawing()
  :searching(_) => "Trying shapes under the water, to find one that holds it up…"
  :afloat(berg) => while_afloat(berg)
}

fn while_drawing() -> Text {
  match session.refusal {
    some(:under_water) => "The sea keeps that part secret. Draw above the water."
    some(:too_small) => "That's too small to be ice. Try a longer line."
    none if session.sketch.tip is none =>
      "Draw anything above the water. The sea will work out the rest."
    none => "Add more lines if you like, and then find the rest."
  }
}

fn while_afloat(berg: Berg) -> Text {
  if berg.was_accepted {
    "It floats, just as you drew it! Give it a push, or try the warm brush."
  } else {
    "No shape we tried could hold that up, so over it goes. A wider base would help."
  }
}
