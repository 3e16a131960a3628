import ./fitting { search }
import ./helpers { tip_of }

test "each rejected shape is shown in turn, and then the one that was kept" {
  found = search(tip_of(:castle), 1)
  var replay = Replay(found)
  replay.advance(0.1)
  for i, attempt in found.rejected {
    expect replay.showing() is :rejecting(index, _) and index == i
    expect replay.on_show() == attempt
    replay.advance(seconds_per_attempt)
  }

  expect found.rejected.size > 3
  expect replay.showing() is :revealing(_) and replay.on_show() == found.kept
  replay.advance(seconds_to_fade_in)
  expect replay.showing() is :done
}
