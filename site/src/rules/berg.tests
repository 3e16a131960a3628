import ./fitting { search }
import ./helpers { tip_of }
import ./samples { Sample }

fn launched(sample: Sample) -> Berg { Berg.launch(search(tip_of(sample), 1).kept, []) }

test "left alone, an accepted berg keeps every point of its tip where it was drawn" {
  var berg = launched(:rabbit)
  berg.advance(60.0)
  expect tip_of(:rabbit).points.all(spot => (berg.floe.to_world(spot) - spot).length() < 0.001)
}

test "left alone, a rejected berg falls over within a few seconds" {
  var berg = launched(:flamingo)
  berg.advance(4.0)
  expect berg.floe.degrees_from_upright() > 75.0 and not berg.was_accepted
}

test "a push has to land on the ice or near it, and an accepted berg comes back from one" {
  for sample in [Sample.castle, Sample.rabbit, Sample.whale] {
    var berg = launched(sample)
    edge = berg.floe.rings.value[0].max_by(spot => spot.x) else panic("a berg has corners")
    expect berg.push(edge + point(30.0, 0.0), 20.0) is none and berg.floe.is_still()
    expect berg.push(edge + point(10.0, 0.0), 20.0) is not none
    berg.advance(1.0)
    expect berg.floe.degrees_from_upright() > 3.0
    berg.advance(30.0)
    expect berg.floe.degrees_from_upright() < 0.1
  }
}
