import ../night { Night }

test "each foothold lies on its own region, and clearly further along than the one before" {
  route = each(Night.all).route()
  for step, foothold in route {
    x = spot_of(route, step).x
    (left, right) = span(foothold.region)
    expect left < x < right
    if step == 0 or route[step - 1].trip != foothold.trip { continue }

    // A patch is 26 units wide.
    stride = x - spot_of(route, step - 1).x
    expect (if foothold.trip == :out { stride } else { -stride }) > 26.0
  }
}
