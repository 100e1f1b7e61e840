import ../night { Night }
import ../thieves { pass_time, play_to, played_to, stepped_after }
import ./body { mattress_top }

// How far the cloth under her has sunk, this long after her last step.
fn sinking(heist: Heist, age: Int) -> F64 {
  spot = footholds.spot_of(heist.route, heist.steps_taken() - 1)
  Surface(heist, heist.last_step_time() + age).point(spot).y - spot.at_rest().y
}

// The same, a quarter of a wobble after her last step.
fn sunk_after(pauses: [Int]) -> F64 { sinking(stepped_after(:spoon, pauses), 375) }

test "the cloth sinks under a step, lies flat if it's canceled, and sinks more if it's doubled" {
  expect 18.0 < sunk_after([0]) < 21.0
  expect sunk_after([0, 750]).abs() < 2.0
  expect 32.0 < sunk_after([0, 1500]) < 42.0
}

// By the rules' own tremors: 21 units to a plain step, easing off toward 63, on both trips.
fn expected_sinking(heist: Heist, region: Region, time: Int) -> F64 {
  swing = heist.tremors.filter(tremor => tremor.region == region).sum(tremor => tremor.swing(time))
  63.0 * (F64(swing) / 3000.0).tanh()
}

test "after every step of every night, the cloth under her swings as that region does" {
  var heist = Heist(:night(each(Night.all)))
  for step, foothold in heist.choice.route() {
    play_to(edit heist, step + 1)
    spot = footholds.spot_of(heist.route, step)

    // The rings take 250 ms to center on her.
    for time in heist.time + 250..heist.time + 2 * foothold.region.wobble by 90 {
      expected = spot.at_rest().y + expected_sinking(heist, foothold.region, time)
      own = ripple_of(heist, foothold.region, time) else panic("no ripple")
      expect Surface { ripples: [own] }.point(spot).y.is_near(expected, 0.8)

      // What's left in the other regions moves her a little, and more so with the loot.
      leftovers = if foothold.way == :out { 2.5 } else { 3.2 }
      expect Surface(heist, time).point(spot).y.is_near(expected, leftovers)
    }
  }
}

test "each region's ripple starts at its latest footfall, and lasts until its own tremors fade" {
  var heist = Heist(:night(:spoon))
  for _ in 0..9 { heist.step() }
  feet = [3, 7, 8].map(step => footholds.spot_of(heist.route, step).at_rest())

  // The collarbone rings for 5.76 s, the ribs for 8.64 s and the belly for 12 s.
  for (time, ringing) in [
    (250, 3), (5700, 3), (5760, 2), (8600, 2), (8640, 1), (11_900, 1), (12_000, 0),
  ] {
    ripples = Surface(heist, time).ripples
    expect ripples.size == ringing
    for index, ripple in ripples {
      expect ripple.source.x.is_near(feet[index].x, 0.01)
        and ripple.source.y.is_near(feet[index].y, 0.01)
    }
  }
}

// Plays in time up to this step, counting from 0, and takes it once all has died away.
fn step_from_stillness(night: Night, step: Int) -> Heist {
  var heist = played_to(:night(night), step)
  pass_time(edit heist, 12_000)
  heist.step()
  expect heist.steps_taken() == step + 1
  heist
}

test "a loaded step on the belly sinks the cloth further than the first step did" {
  (night, step, least) = each((Night.spoon, 18, 1.1), (Night.moon, 28, 1.2))
  light = sinking(step_from_stillness(night, 0), 375)
  expect sinking(step_from_stillness(night, step), 375) >= light * least
}

// The sinking at each tick of a step's first two wobbles.
fn swings_from_stillness(night: Night, step: Int) -> List<F64> {
  heist = step_from_stillness(night, step)
  List.filled_by(heist.route[step].region.wobble / 5, tick => sinking(heist, tick * 10))
}

test "from stillness, any loaded step ripples more than any like step out, at every moment" {
  set_time_limit(120s)
  night = each(Night.all)
  route = night.route()
  swings = List.filled_by(route.size, step => swings_from_stillness(night, step))
  least = 1.0 + F64(night.load - 100) / 200.0
  for back in route.size / 2..route.size {
    for out in 0..route.size / 2 {
      if route[out].region != route[back].region { continue }
      if route[out].is_button() != route[back].is_button() { continue }
      for tick, light in swings[out] {
        expect swings[back][tick].abs() >= light.abs() * least - 0.001
      }
    }
  }
}

test "however he's shaken, the nightshirt meets the mattress and doesn't sink through it" {
  var heist = Heist(:night(:moon))
  for _ in 0..each(1, 6, 15, 30) { heist.step() }
  for time in 0..1500 by 70 {
    surface = Surface(heist, time)
    for x in 110..=1110 by 40 {
      expect surface.point(Spot { x: F64(x), depth: 1.0 }).y.is_near(mattress_top, 0.001)
      for twentieth in 0..20 {
        expect surface.point(Spot { x: F64(x), depth: F64(twentieth) / 20.0 }).y < mattress_top
      }
    }
  }
}
