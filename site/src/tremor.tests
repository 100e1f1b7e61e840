import math { tau }

fn steps(region: Region, times: [Int]) -> List<Tremor> {
  times.map(at => Tremor { region, at, force: 1000 })
}

// The largest motion at the ear in the wobble after the last step has arrived there.
fn left_ringing(region: Region, times: [Int]) -> Int {
  from = (times.last() else 0) + region.lag
  tremors = steps(region, times)
  var largest = 0
  for time in from..from + region.wobble {
    largest = max(largest, motion_at_ear(tremors, time).abs())
  }

  largest
}

test "a tremor is a fading sine wave" (region: Region, age: u16) {
  wobbles = F64(age % 13000) / F64(region.wobble)
  expected = 1000.0 * max(0.0, 1.0 - wobbles / 8.0) * (tau * wobbles).sin()
  swing = Tremor { region, at: 70, force: 1000 }.swing(70 + age % 13000)

  // The wave moves a whole degree at a time, which is up to 18 in 1000.
  expect F64(swing).is_near(expected, 21.0)
}

test "less of a tremor reaches the ear from further away, and it arrives later" {
  // A quarter of a wobble in, a tremor has faded by a 32nd, to 968.
  expect motion_at_ear(steps(:belly, [0]), 300 + 375) == 677
  expect motion_at_ear(steps(:ribs, [0]), 200 + 270) == 822
  expect motion_at_ear(steps(:collarbone, [0]), 100 + 180) == 968
}

test "half a wobble cancels, a full one doubles, and three thirds cancel" (region: Region) {
  wobble = region.wobble
  alone = left_ringing(region, [0])
  expect left_ringing(region, [0, wobble / 2]) * 14 < alone
  expect left_ringing(region, [0, wobble]) * 10 > alone * 18
  expect left_ringing(region, [0, wobble / 3, wobble * 2 / 3]) * 10 < alone
}

test "a step half a wobble each side of a button cancels it" {
  region = each(Region.all)
  tremors = [(0, 1000), (1, 2000), (2, 1000)].map(((halves, force)) => {
    Tremor { region, at: halves * region.wobble / 2, force: u16(force) }
  })

  // As the three fade out one by one, a sixteenth of a plain step is left over.
  for time in region.wobble + region.lag..10 * region.wobble {
    expect motion_at_ear(tremors, time).abs() <= 63
  }
}

test "the belly's timing doesn't cancel a step on the collarbone" {
  expect left_ringing(:collarbone, [0, Region.belly.wobble / 2]) > 1500
}
