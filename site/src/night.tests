import ./choice { Choice }

fn spelled(night: Night) -> Text {
  night.route().map(foothold => foothold.region.title.first_bytes(1)).join("")
}

test "a route crosses the belly, ribs and collarbone, and comes back over them" {
  expect spelled(:spoon) == "BBBBRRRRCC" + "CCRRRRBBBB"
  expect spelled(:harp) == "BBBBBBRRRRRRCCC" + "CCCRRRRRRBBBBBB"
}

test "the first half of a route is the trip out, and the rest the trip back" (night: Night) {
  route = night.route()
  for index, foothold in route { expect (foothold.way == :out) == (index * 2 < route.size) }
}

test "every night goes up over all three regions, and down the same way, in whole figures" {
  route = each(Night.all).route()
  var crossed = List<Region>()
  for step, foothold in route {
    if crossed.last() != some(foothold.region) { crossed.push(foothold.region) }
    mirror = route[route.size - 1 - step]
    expect mirror.region == foothold.region and mirror.figure == foothold.figure
    expect foothold.place + mirror.place == foothold.figure.size - 1
    if foothold.place > 0 {
      expect route[step - 1] == Foothold { ..foothold, place: foothold.place - 1 }
    }
  }

  expect crossed == [:belly, :ribs, :collarbone, :ribs, :belly]
}

test "a button rings twice as hard, and the purse adds 30% to every step back" {
  forces = Night.purse.route().map(foothold => Choice.night(:purse).force_on(foothold))
  expect forces[..5] == [1000, 1000, 1000, 2000, 1000]
  expect forces[forces.size - 5..] == [1300, 2600, 1300, 1300, 1300]
}

expect Night.all.map(night => Choice.night(night).force_on(night.route().reversed()[0]))
  == [1200, 1250, 1300, 1350, 1400]

expect Night.spoon.next() == some(Night.egg)
expect Night.moon.next() is none
