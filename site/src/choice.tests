test "the Hoard's trips have the five nights' footholds, and end at steps 20, 44, 72, 102 and 132" {
  route = Choice.hoard.route()
  ends = [0, 20, 44, 72, 102, 132]
  for trip, night in Night.all { expect route[ends[trip]..ends[trip + 1]] == night.route() }
  expect route.size == 132
}

test "each treasure in the sack adds 10% to every later step, and a button doubles that" {
  forces = Choice.hoard.route().map(foothold => Choice.hoard.force_on(foothold))
  for (step, force) in [
    (1, 1000), (10, 1000), (11, 1100), (21, 1100), (32, 1100), (33, 1200), (48, 2400), (117, 1400),
    (118, 1500), (132, 1500),
  ] {
    expect (step, Int(forces[step - 1])) == (step, force)
  }
}
