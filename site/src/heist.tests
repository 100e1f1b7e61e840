import random
import ./rehearsal { pause_before }
import ./thieves { pass_time, played }

test "nothing happens, and the candle doesn't burn, until the first step" {
  var heist = Heist(:spoon)
  pass_time(edit heist, 60_000)
  expect heist == Heist(:spoon)
}

test "presses at the very same moment each take a step, until the footholds run out" {
  var heist = Heist(:spoon)
  for presses in 1..=25 {
    heist.step()
    expect heist.steps_taken() == min(presses, 20)
    expect heist.has_loot() == (presses >= 10)
  }

  // Reaching the rope isn't an escape, since the tremors are still on their way.
  expect heist.stage == :climbing
  pass_time(edit heist, climb_time)
  expect heist.stage == :woken
}

test "the climb takes two seconds" {
  var heist = Heist(:spoon)
  for foothold in heist.night.route() {
    pass_time(edit heist, pause_before(foothold))
    heist.step()
  }

  pass_time(edit heist, 1990)
  expect heist.stage == :climbing
  heist.tick()
  expect heist.stage == :escaped
}

test "a thief who stands still loses the candle, and he sleeps on" {
  var heist = Heist(:spoon)
  heist.step()
  pass_time(edit heist, 44_990)
  expect heist.stage == :sneaking
  heist.tick()
  heist.step()
  expect heist.stage == :benighted and heist.stir == 0 and heist.steps_taken() == 1
}

test "the rehearsed steps win every night within par, and barely stir him" {
  night = each(Night.all)
  heist = played(night, pause_before)
  expect heist.stage == :escaped
  expect heist.last_step_time() <= night.par and heist.worst_stir * 2 < waking_point
}

test "steps a full wobble apart wake him before she's off the belly" {
  heist = played(each(Night.all), foothold => foothold.region.wobble)
  expect heist.stage == :woken and heist.steps_taken() <= 4
}

test "hammering the button wakes him" {
  pause = each(0, 50, 100, 150, 200, 300)
  expect played(each(Night.all), _ => pause).stage == :woken
}

test "steps at random don't get the spoon" {
  var rng = random.new(each(0..20))
  expect played(:spoon, _ => 100 + rng.below(2000)).stage != :escaped
}

test "the first night forgives steps that are up to 80 ms out" {
  var rng = random.new(each(0..20))
  expect played(:spoon, foothold => pause_before(foothold) + rng.below(161) - 80).stage == :escaped
}
