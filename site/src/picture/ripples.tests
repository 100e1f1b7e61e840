import ../night { Night }
import ../rehearsal { pause_before }
import ../thieves { pass_time }

// How far the cloth has sunk under the thief, a quarter of a wobble after her last step.
fn sunk_after(pauses: [Int]) -> F64 {
  var heist = Heist(:spoon)
  for pause in pauses {
    pass_time(edit heist, pause)
    heist.step()
  }

  spot = footholds.spot_of(heist.route, pauses.size - 1)
  Surface(heist, heist.time + 375).point(spot).y - spot.at_rest().y
}

test "the cloth sinks under a step, lies flat if it's canceled, and sinks more if it's doubled" {
  expect 18.0 < sunk_after([0]) < 21.0
  expect sunk_after([0, 750]).abs() < 2.0
  expect 32.0 < sunk_after([0, 1500]) < 42.0
}

// By the rules' own tremors: 21 units to a plain step, easing off toward 63, and less down his
// side.
fn expected_sinking(heist: Heist, region: Region, spot: Spot, time: Int) -> F64 {
  swing = heist.tremors.filter(tremor => tremor.region == region).sum(tremor => tremor.swing(time))
  63.0 * (F64(swing) / 3000.0).tanh() * (1.0 - spot.depth * spot.depth)
}

test "after every step of every night, the cloth under her swings as that region does" {
  var heist = Heist(each(Night.all))
  for step, foothold in heist.night.route() {
    pass_time(edit heist, pause_before(foothold))
    heist.step()
    spot = footholds.spot_of(heist.route, step)

    // The rings take 250 ms to center on her. What's left in the other regions moves her a little.
    for time in heist.time + 250..heist.time + 2 * foothold.region.wobble by 90 {
      sunk = Surface(heist, time).point(spot).y - spot.at_rest().y
      expect sunk.is_near(expected_sinking(heist, foothold.region, spot, time), 2.5)
    }
  }
}

test "each region's ripple starts at its latest footfall, and lasts until its own tremors fade" {
  var heist = Heist(:spoon)
  for _ in 0..9 { heist.step() }
  feet = [3, 7, 8].map(step => footholds.spot_of(heist.route, step).at_rest())

  // The collarbone rings for 5.76 s, the ribs for 8.64 s and the belly for 12 s.
  for (time, ringing) in [
    (250, 3), (5700, 3), (5760, 2), (8600, 2), (8640, 1), (11_900, 1), (12_000, 0),
  ] {
    ripples = Surface(heist, time).ripples
    expect ripples.size == ringing
    for index, ripple in ripples {
      expect ripple.source.x.is_near(feet[index].x, 0.01)
        and ripple.source.y.is_near(feet[index].y, 0.01)
    }
  }
}

// Plays in time up to this step, counting from 0, and takes it once all has died away.
fn step_from_stillness(night: Night, step: Int) -> Heist {
  var heist = Heist(night)
  for foothold in night.route()[..step] {
    pass_time(edit heist, pause_before(foothold))
    heist.step()
  }

  pass_time(edit heist, 12_000)
  heist.step()
  expect heist.steps_taken() == step + 1
  heist
}

// How far the cloth under her has sunk, this long after her last step.
fn sinking(heist: Heist, age: Int) -> F64 {
  spot = footholds.spot_of(heist.route, heist.steps_taken() - 1)
  Surface(heist, heist.last_step_time() + age).point(spot).y - spot.at_rest().y
}

test "a loaded step on the belly sinks the cloth further than the first step did" {
  (night, step, least) = each((Night.spoon, 18, 1.1), (Night.moon, 28, 1.2))
  light = sinking(step_from_stillness(night, 0), 375)
  expect sinking(step_from_stillness(night, step), 375) >= light * least
}
