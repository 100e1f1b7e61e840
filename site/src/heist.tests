import math { tau }
import random
import ./night { Night }
import ./rehearsal { pause_before }
import ./thieves { pass_time, played, played_to }

test "nothing happens, and the candle doesn't burn, until the first step" {
  var heist = Heist(:night(:spoon))
  pass_time(edit heist, 60_000)
  expect heist == Heist(:night(:spoon))
}

test "presses at the very same moment each take a step, until the footholds run out" {
  var heist = Heist(:night(:spoon))
  for presses in 1..=25 {
    heist.step()
    expect heist.steps_taken() == min(presses, 20)
    expect heist.has_loot() == (presses >= 10)
  }

  // Reaching the rope isn't an escape, since the tremors are still on their way.
  expect heist.stage == :climbing
  pass_time(edit heist, climb_time)
  expect heist.stage == :woken
}

test "she has the loot from the last step out, on every night" {
  var heist = Heist(:night(each(Night.all)))
  for foothold in heist.choice.route() {
    expect heist.has_loot() == (foothold.way == :back)
    heist.step()
  }

  expect heist.has_loot()
}

test "the five nights have no sack, and so no gold, even once she has the loot" {
  heist = played(each(Night.all), pause_before)
  expect heist.has_loot() and (heist.treasures_in_sack(), heist.gold_in_sack()) == (0, 0)
  expect Heist(heist.choice).gold_in_sack() == 0
}

// The motion at his head from one step, in plain floats, with none of the rules' own arithmetic.
fn plain_motion(night: Night, foothold: Foothold, age: Int) -> F64 {
  (wobble, lag, reach) = match foothold.region {
    :belly => (1500.0, 300.0, 0.7)
    :ribs => (1080.0, 200.0, 0.85)
    :collarbone => (720.0, 100.0, 1.0)
  }

  wobbles = (F64(age) - lag) / wobble
  if wobbles < 0.0 or wobbles > 8.0 { return 0.0 }
  button = if foothold.figure == :button and foothold.place == 1 { 2.0 } else { 1.0 }
  load = if foothold.way == :back { 1.2 + 0.05 * F64(Int(night)) } else { 1.0 }
  1000.0 * button * load * reach * (1.0 - wobbles / 8.0) * (tau * wobbles).sin()
}

test "a whole night agrees with a plain model, however far off the beat she is" (
  night: Night,
  seed: u16,
  sloppiness: u8,
) {
  var rng = random.new(seed), heist = Heist(:night(night)), route = night.route()
  var stepped_at = List<Int>(), due = 0, stir = 0
  for tick in 0..5000 {
    now = tick * 10
    if now >= due and stepped_at.size < route.size {
      heist.step()
      stepped_at.push(now)
      if route.get(stepped_at.size) is some(next) {
        due = now + pause_before(next) + rng.below(2 * Int(sloppiness) + 1) - sloppiness
      }
    }

    heist.tick()
    var motion = 0.0, rounding = 0.0
    for step, at in stepped_at {
      motion += plain_motion(night, route[step], now + 10 - at)

      // The rules' wave moves a whole degree at a time, which is up to 2.1% of the tremor's
      // strength.
      rounding += 2.0 + 0.021 * F64(heist.tremors[step].strength(now + 10 - route[step].region.lag))
    }

    expect F64(heist.meter()).is_near(motion, rounding)
    excess = heist.meter().abs() - 500
    stir = (stir + if excess > 0 { excess } else { -120 }).clamp(0, 150_000)
    expect heist.stir == stir and (heist.stage == :woken) == (stir == 150_000)
    if heist.stage.is_over() { break }
  }

  expect heist.stage.is_over()
}

test "the climb takes two seconds" {
  var heist = played_to(:night(:spoon), 20)
  pass_time(edit heist, 1990)
  expect heist.stage == :climbing
  heist.tick()
  expect heist.stage == :escaped
}

test "a thief who stands still loses the candle, and he sleeps on" {
  var heist = Heist(:night(:spoon))
  heist.step()
  pass_time(edit heist, 44_990)
  expect heist.stage == :sneaking
  heist.tick()
  heist.step()
  expect heist.stage == :benighted and heist.stir == 0 and heist.steps_taken() == 1
}

test "the rehearsed steps win every night within par, and barely stir him" {
  night = each(Night.all)
  heist = played(night, pause_before)
  expect heist.stage == :escaped
  expect heist.last_step_time() <= night.par and heist.worst_stir * 2 < waking_point
}

test "steps a full wobble apart wake him before she's off the belly" {
  heist = played(each(Night.all), foothold => foothold.region.wobble)
  expect heist.stage == :woken and heist.steps_taken() <= 4
}

test "a steady press every 310 ms or less wakes him" {
  night = each(Night.all)
  for pause in 0..=310 by tick_time {
    expect (pause, played(night, _ => pause).stage) == (pause, :woken)
  }
}

// Some slower beats fall near enough to a third or a half of a wobble to get by. README.md lists
// them.
table winning_beats(night: Night) -> List<(Int, Int)> {
  :spoon => [(320, 370), (470, 560), (1820, 1850)]
  :egg   => [(430, 430), (510, 550), (1820, 1840)]
  :purse => []
  :harp  => []
  :moon  => [(440, 470)]
}

test "only a few steady beats win, and each of them stirs him more than halfway" {
  night = each(Night.all)

  // At any slower beat, the candle goes out before even the shortest route is done.
  for pause in 0..=2400 by tick_time {
    heist = played(night, _ => pause)
    is_listed = winning_beats(night).any(((from, to)) => from <= pause <= to)
    expect (pause, heist.stage == :escaped) == (pause, is_listed)
    if is_listed { expect heist.worst_stir * 2 > waking_point }
  }
}

test "steps at random don't get the loot" {
  night = each(Night.all)
  var rng = random.new(each(0..20))
  expect played(night, _ => 100 + rng.below(2000)).stage != :escaped
}

test "the first night forgives steps that are up to 80 ms out" {
  var rng = random.new(each(0..20))
  expect played(:spoon, foothold => pause_before(foothold) + rng.below(161) - 80).stage == :escaped
}
