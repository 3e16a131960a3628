import ./dot { shortest_stroke }
import ./helpers { Doodle, every_order }
import ./line { length_of }
import ./pen { parts_of }
import ./sketch { Sketch }

test "dots aside, the same strokes make the same ice in every order" (doodles: [Doodle; 4]) {
  strokes = doodles
    .map(doodle => doodle.line())
    .filter(stroke => parts_of(stroke).all(part => length_of(part) >= shortest_stroke))
  tip = Sketch.of(strokes).tip
  for order in every_order(strokes) { expect Sketch.of(order).tip == tip }
}
