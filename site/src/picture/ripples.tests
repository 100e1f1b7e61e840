import ../thieves { pass_time }

// How far the cloth has sunk under the thief, a quarter of a wobble after her last step.
fn sunk_after(pauses: [Int]) -> F64 {
  var heist = Heist(:spoon)
  for pause in pauses {
    pass_time(edit heist, pause)
    heist.step()
  }

  spot = footholds.spot_of(heist.route, pauses.size - 1)
  Surface(heist, heist.time + 375).point(spot).y - spot.at_rest().y
}

test "the cloth sinks under a step, lies flat if it's canceled, and sinks more if it's doubled" {
  expect 18.0 < sunk_after([0]) < 21.0
  expect sunk_after([0, 750]).abs() < 2.0
  expect 32.0 < sunk_after([0, 1500]) < 42.0
}
