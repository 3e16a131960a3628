// The sentence that says what's going on, and what to do next.
import ./session

pub live text = match session.refusal {
  some(:under_water) => "The sea keeps that part secret. Draw above the water."
  some(:too_small) => "That's too small to be ice. Try a longer line."
  none if session.sketch.tip is none =>
    "Draw anything above the water. The sea will work out the rest."
  none => "Add more lines if you like, and then find the rest."
}
