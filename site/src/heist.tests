import random
import ./rehearsal { pause_before }
import ./thieves { pass_time, played }

test "nothing happens, and the candle doesn't burn, until the first step" {
  var heist = Heist(:spoon)
  pass_time(edit heist, 60_000)
  expect heist == Heist(:spoon)
}

test "presses at the very same moment each take a step, until the footholds run out" {
  var heist = Heist(:spoon)
  for presses in 1..=25 {
    heist.step()
    expect heist.steps_taken() == min(presses, 20)
    expect heist.has_loot() == (presses >= 10)
  }

  // Reaching the rope isn't an escape, since the tremors are still on their way.
  expect heist.stage == :climbing
  pass_time(edit heist, climb_time)
  expect heist.stage == :woken
}

test "the climb takes two seconds" {
  var heist = Heist(:spoon)
  for foothold in heist.night.route() {
    pass_time(edit heist, pause_before(foothold))
    heist.step()
  }

  pass_time(edit heist, 1990)
  expect heist.stage == :climbing
  heist.tick()
  expect heist.stage == :escaped
}

test "a thief who stands still loses the candle, and he sleeps on" {
  var heist = Heist(:spoon)
  heist.step()
  pass_time(edit heist, 44_990)
  expect heist.stage == :sneaking
  heist.tick()
  heist.step()
  expect heist.stage == :benighted and heist.stir == 0 and heist.steps_taken() == 1
}

test "the rehearsed steps win every night within par, and barely stir him" {
  night = each(Night.all)
  heist = played(night, pause_before)
  expect heist.stage == :escaped
  expect heist.last_step_time() <= night.par and heist.worst_stir * 2 < waking_point
}

test "steps a full wobble apart wake him before she's off the belly" {
  heist = played(each(Night.all), foothold => foothold.region.wobble)
  expect heist.stage == :woken and heist.steps_taken() <= 4
}

test "a steady press every 310 ms or less wakes him" {
  night = each(Night.all)
  for pause in 0..=310 by tick_time {
    expect (pause, played(night, _ => pause).stage) == (pause, :woken)
  }
}

// Some slower beats fall near enough to a third or a half of a wobble to get by. README.md lists
// them.
table winning_beats(night: Night) -> List<(Int, Int)> {
  :spoon => [(320, 370), (470, 560), (1820, 1850)]
  :egg   => [(430, 430), (510, 550), (1820, 1840)]
  :purse => []
  :harp  => []
  :moon  => [(440, 470)]
}

test "only a few steady beats win, and each of them stirs him more than halfway" {
  night = each(Night.all)

  // At any slower beat, the candle goes out before even the shortest route is done.
  for pause in 0..=2400 by tick_time {
    heist = played(night, _ => pause)
    is_listed = winning_beats(night).any(((from, to)) => from <= pause <= to)
    expect (pause, heist.stage == :escaped) == (pause, is_listed)
    if is_listed { expect heist.worst_stir * 2 > waking_point }
  }
}

test "steps at random don't get the loot" {
  night = each(Night.all)
  var rng = random.new(each(0..20))
  expect played(night, _ => 100 + rng.below(2000)).stage != :escaped
}

test "the first night forgives steps that are up to 80 ms out" {
  var rng = random.new(each(0..20))
  expect played(:spoon, foothold => pause_before(foothold) + rng.below(161) - 80).stage == :escaped
}
