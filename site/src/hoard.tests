// The Hoard's rules, without the page.
import math { tau }
import random
import ./heist { Heist, Stage }
import ./rehearsal { pause_before }
import ./sleep { percent_awake }
import ./stars
import ./thieves { climbed, hoarded, pass_time, play_to, waited_out }
import ./tremor { Region }

fn ending(heist: Heist) -> (Stage, Int, Int) { (heist.stage, heist.time, heist.gold_in_sack()) }

fn peak(heist: Heist) -> Int { percent_awake(heist.worst_stir) }

test "a treasure fills the candle, and she waits at the rope until she's told to climb" {
  var heist = hoarded(9)
  pass_time(edit heist, 360)
  expect (heist.time, heist.candle_left(), heist.gold_in_sack()) == (8540, 36_460, 0)
  heist.step()
  expect (heist.candle_left(), heist.gold_in_sack()) == (45_000, 10)

  heist = hoarded(20)
  expect heist.stage == :at_rope and heist.candle_left() == 35_060
  pass_time(edit heist, 1000)
  heist.climb()
  heist.step()
  heist = waited_out(heist)
  expect ending(heist) == (:escaped, 21_480, 10)
  expect (heist.last_step_time(), peak(heist), stars.earned_by(heist)) == (18_480, 6, 0)
}

test "a treasure adds just 20 s to a candle that's low" {
  var heist = hoarded(9)
  pass_time(edit heist, 44_990 - heist.time)
  heist.step()
  expect heist.candle_left() == 20_010
}

test "she can climb only at the end of trips 1 to 4, and only a whole trip brings her back" {
  var heist = Heist(:hoard)
  for steps in 0..heist.route.size {
    var climber = copy heist
    climber.climb()
    expect (steps, climber != heist) == (steps, steps is 20 | 44 | 72 | 102)
    play_to(edit heist, steps + 1)
  }
}

test "shorter rests make two trips quicker, and stir him more" {
  (rest, time, stirred) = each((1400, 39_220, 11), (1000, 31_620, 17))
  heist = climbed(hoarded(44, rest: rest))
  expect ending(heist) == (:escaped, time + 2000, 30) and peak(heist) == stirred
}

test "after a stamp at the rope she can climb out, or cancel it with the next trip, but not wait" {
  var stamped = hoarded(19)
  stamped.step()
  expect stamped.time == 17_730
  expect ending(climbed(stamped)) == (:escaped, 19_730, 10) and peak(climbed(stamped)) == 45
  expect ending(waited_out(stamped)) == (:woken, 22_170, 10)

  var doubled = copy stamped
  pass_time(edit doubled, 1500)
  doubled.step()
  expect ending(waited_out(doubled)) == (:woken, 20_590, 10)

  pass_time(edit stamped, 750)
  stamped.step()
  pass_time(edit stamped, 10_000)
  expect stamped.stage == :sneaking and peak(stamped) == 24 and stamped.stir == 0
}

test "a candle that goes out sends her up the rope if she's waiting, and else ends the night" {
  var heist = hoarded(20)
  expect ending(waited_out(heist)) == (:escaped, 55_540, 10)
  expect waited_out(heist).climb_start == some(53_540)
  pass_time(edit heist, 53_480 - heist.time)
  heist.step()
  expect ending(waited_out(heist)) == (:benighted, 53_540, 10)
}

test "all five trips can be made in time, and she climbs unasked, but shorter rests wake him" {
  heist = waited_out(hoarded(132))
  expect ending(heist) == (:escaped, 118_820, 150) and peak(heist) == 67
  hurried = hoarded(132, rest: 1000)
  expect ending(hurried) == (:woken, 72_330, 100) and hurried.steps_taken() == 101
}

// A plain model of the Hoard, from the ticket's words. It counts the candle and the climb down, and
// knows the treasures and the rope by their step numbers.
data Model {
  now: Int = 0,
  steps: List<(Int, Region, F64)> = [],
  treasures: Int = 0,
  gold: Int = 0,
  candle: Int = 45_000,
  climb_left: Int? = none,
  stir: Int = 0,
  ending: Stage? = none,
}

fn Model.is_waiting(self) -> Bool { @steps.size is 20 | 44 | 72 | 102 and @climb_left is none }

fn Model.press(edit self, region: Region) {
  if @climb_left is not none { return }
  step = @steps.size + 1
  button = if step is 48 | 51 | 66 | 69 | 77 | 80 | 95 | 98 { 2.0 } else { 1.0 }
  @steps.push((@now, region, button * (1000.0 + 100.0 * F64(@treasures))))
  if step is 10 | 32 | 58 | 87 | 117 {
    @treasures += 1
    @gold += 10 * @treasures
    @candle = min(@candle + 20_000, 45_000)
  }

  if step == 132 { @climb_left = 2000 }
}

fn Model.press_c(edit self) {
  if @is_waiting() { @climb_left = 2000 }
}

// His stirring goes by the real meter, so that rounding can't build up.
fn Model.tick(edit self, meter: Int) {
  @now += 10
  @candle = max(@candle - 10, 0)
  @climb_left = @climb_left.map(left => left - 10)
  @stir = (@stir + if meter.abs() > 500 { meter.abs() - 500 } else { -120 }).clamp(0, 150_000)
  if @candle == 0 { @press_c() }
  if @stir == 150_000 {
    @ending = :woken
  } else if @climb_left == some(0) {
    @ending = :escaped
  } else if @candle == 0 and @climb_left is none {
    @ending = :benighted
  }
}

// The motion at his head, and how far the rules' whole degrees could be from that.
fn Model.motion(self) -> (F64, F64) {
  var motion = 0.0, rounding = 0.0
  for (at, region, force) in @steps {
    wobbles = F64(@now - at - region.lag) / F64(region.wobble)
    if wobbles < 0.0 or wobbles > 8.0 { continue }
    strength = force * (1.0 - wobbles / 8.0)
    motion += strength * F64(region.reach) / 100.0 * (tau * wobbles).sin()
    rounding += 2.0 + 0.021 * strength
  }

  (motion, rounding)
}

// Plays beside the model to the end. She dawdles now and then, presses C all through the trips, and
// at the rope climbs, goes on or waits for the candle.
fn play_beside_model(seed: Int) -> Heist {
  var rng = random.new(seed), heist = Heist(:hoard), model = Model {}, due = 0
  sloppiness = rng.below(4) * rng.below(60)
  while model.ending is none {
    if model.now >= due and heist.next_foothold() is some(foothold) {
      heist.step()
      model.press(foothold.region)
      gap = heist.next_foothold().map(pause_before) else 0
      dawdle = if gap == 1400 and rng.below(8) == 0 { rng.below(12_000) } else { 0 }
      due = model.now + gap + dawdle + rng.below(2 * sloppiness + 1) - sloppiness
      if model.is_waiting() and rng.below(10) == 0 { due += 45_000 }
    }

    if rng.below(if model.is_waiting() { 2000 } else { 20 }) == 0 {
      heist.climb()
      model.press_c()
    }

    heist.tick()
    model.tick(heist.meter())
    (motion, rounding) = model.motion()
    expect F64(heist.meter()).is_near(motion, rounding)
    expect (
      heist.steps_taken(),
      heist.treasures_in_sack(),
      heist.gold_in_sack(),
      heist.candle_left(),
      heist.stir,
    ) == (model.steps.size, model.treasures, model.gold, model.candle, model.stir)
    expect heist.stage == (model.ending else model.stage())
  }

  heist
}

fn Model.stage(self) -> Stage {
  if @is_waiting() { :at_rope } else if @climb_left is none { :sneaking } else { :climbing }
}

test "the Hoard agrees with a plain model at every tick, in nights that end in every way" {
  set_time_limit(120s)
  heists = List.filled_by(100, seed => play_beside_model(seed))
  for treasures in 1..=5 {
    expect heists.any(heist => heist.stage == :escaped and heist.treasures_in_sack() == treasures)
  }

  expect heists.any(heist => heist.stage == :woken)
    and heists.any(heist => heist.stage == :benighted)
  expect heists.any(heist => heist.climb_start == some(heist.candle_end))
}
