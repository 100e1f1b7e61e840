test "a quarter of a wobble after one step, the ringing's phase is a quarter" {
  ringing = Ringing([Tremor { region: :ribs, at: 100, force: 1000 }], :ribs, 370)
  expect ringing.phase.is_near(0.25, 0.001) and ringing.size.is_near(0.968, 0.001)
}

test "the ringing swings as the rules' own tremors do" (steps: List<(Region, u8)>, time: u16) {
  region = each(Region.all)
  now = Int(time) % 9000
  tremors = steps.map(((on, at)) => Tremor { region: on, at: Int(at) * 20, force: 1000 })
  own = tremors.filter(tremor => tremor.region == region)

  // The rules round each tremor to a whole degree, which is up to 2.1% of a step.
  expected = F64(own.sum(tremor => tremor.swing(now))) / 1000.0
  expect Ringing(tremors, region, now).swing().is_near(expected, 0.021 * F64(own.size))
}
