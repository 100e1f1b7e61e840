import ../rehearsal { pause_before }
import ../thieves { pass_time }

test "the trace scrolls on the way out, and has every tremor on the way back" {
  var heist = Heist(:moon)
  for foothold in heist.night.route()[..14] {
    pass_time(edit heist, pause_before(foothold))
    heist.step()
  }

  // That's 6 rests, 3 half wobbles of the belly, a half and 2 thirds of the ribs, and a half more.
  expect heist.time == 6 * 1400 + 3 * 750 + 540 + 2 * 360 + 360
  expect times_shown(heist) == (4670, 12_670)
  heist.step()
  pass_time(edit heist, 600)
  expect times_shown(heist) == (0, 13_270)
}
