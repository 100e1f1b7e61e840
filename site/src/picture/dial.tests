import test_tabs
import ../coach
import ../night { Night }
import ../playing { Twins, open_game }
import ./pixels { dial_color, dial_over }
import ./swatch

with test_tabs

// The middle of the dial, once she's on her foothold.
fn dial_center(twins: Twins) -> Point {
  dial_over(twins.heist.route, twins.heist.steps_taken() - 1)
}

// Checks all round the rim that the green, bright or faint, is at this phase and nowhere else.
fn check_green(twins: Twins, aim: F64) {
  (tab, center) = (twins.tab, dial_center(twins))
  bead = coach.next_cue(twins.heist)?.ringing.phase else panic("no cue")
  for place in 0..25 {
    phase = F64(place) / 25.0
    color = dial_color(tab, center, phase, distance: 51.5)
    is_green = color.g > color.r + 40 and color.g > color.b
    if phase_gap(phase, aim) > 0.085 { expect (place, is_green) == (place, false) }
    if phase_gap(phase, aim) < 0.055 and phase_gap(phase, bead) > 0.05 {
      expect (place, is_green) == (place, true)
    }
  }
}

fn phase_gap(a: F64, b: F64) -> F64 { 0.5 - ((a - b).floor_mod(1.0) - 0.5).abs() }

test "in a three, the green is a third of the way round, and the bead is in it on the beat" {
  set_time_limit(120s)
  var twins = Twins(:egg)
  for _ in 0..3 { twins.step_in_time(1400) }
  twins.pass(150)
  (tab, center) = (twins.tab, dial_center(twins))
  expect dial_color(tab, center, 1.0 / 3.0) == swatch.calm
    and dial_color(tab, center, 0.5) != swatch.calm
  check_green(twins, 1.0 / 3.0)
  twins.pass(350)
  expect dial_color(tab, center, 1.0 / 3.0) == swatch.bead
}

test "after each step out and back, on or off the beat, the green is where the next should land" {
  set_time_limit(300s)
  (night, lateness) = each((Night.egg, 0), (Night.harp, 0), (Night.egg, 70))
  var twins = Twins(night)
  for foothold in night.route()[1..] {
    twins.step_in_time(1400, late_by: lateness)
    twins.pass(150)

    // On a dial that's still, the faint green is for the step after the next.
    aim = coach.next_cue(twins.heist)?.aim else (1.0 / F64(foothold.figure.beats))
    check_green(twins, aim)
  }
}

// The dial is darker than anything on the wall, and has a bead or a red mark at its top.
fn shows_any_dial(twins: Twins) -> Bool {
  (tab, center) = (twins.tab, dial_center(twins))
  marks = [swatch.bead, swatch.alarm, swatch.muted]
  marks.has(dial_color(tab, center, 0.0))
    or [0.0, 0.25, 0.5].all(phase => dial_color(tab, center, phase, distance: 58.0).b < 50)
    or [1.0 / 3.0, 0.5].any(phase => dial_color(tab, center, phase) == swatch.calm)
}

test "the Hoard has a dial after every step until the 102nd, and none from then on" {
  set_time_limit(400s)
  var twins = Twins.hoard(open_game(frame_rate: 1))
  for step in 1..=132 {
    twins.step_in_time(1400)
    twins.pass(200)
    expect (step, shows_any_dial(twins)) == (step, step < 102)
  }
}

test "the last night has no dial after any step, out or back, while the night before has" {
  set_time_limit(300s)
  night = each(Night.moon, Night.harp)
  var twins = Twins(night)
  for step in 1..=twins.heist.route.size {
    twins.step_in_time(1400)
    twins.pass(200)
    has_next_step = step < twins.heist.route.size
    expect (step, shows_any_dial(twins)) == (step, night == :harp and has_next_step)
  }
}
