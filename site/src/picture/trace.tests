import test_tabs { BoundingBox, BrowserTab, TestColor, css }
import ../night { Night }
import ../playing { Twins, open_game }
import ../rehearsal { is_step_due }
import ../thieves { hoarded, pass_time, played_to, waited_out }
import ./swatch

test "the trace scrolls on the way out, and has every tremor on the way back" {
  var heist = played_to(:night(:moon), 14)

  // That's 6 rests, 3 half wobbles of the belly, a half and 2 thirds of the ribs, and a half more.
  expect heist.time == 6 * 1400 + 3 * 750 + 540 + 2 * 360 + 360
  expect times_shown(heist) == (4670, 12_670)
  heist.step()
  pass_time(edit heist, 600)
  expect times_shown(heist) == (0, 13_270)
}

test "from 600 ms after she takes the loot, the paper reaches from the first step to now" {
  var heist = Heist(:night(each(Night.all))), time_with_loot = 0
  while not heist.stage.is_over() {
    if is_step_due(heist) { heist.step() }
    heist.tick()
    if heist.has_loot() { time_with_loot += 10 }
    (from, to) = times_shown(heist)
    expect to > heist.time and (from == 0 or time_with_loot < 600)
  }

  expect heist.stage == :escaped
}

test "in the Hoard the paper keeps to the trip, on the way out and back, at the rope and at the end" {
  expect times_shown(hoarded(20)) == (0, 18_880)
  expect times_shown(hoarded(21)) == (19_880, 27_880)
  expect times_shown(hoarded(31)) == (20_890, 28_890)
  expect times_shown(hoarded(33)) == (19_880, 30_650)
  expect times_shown(hoarded(44)) == (19_880, 39_620)
  expect times_shown(waited_out(hoarded(44))) == (19_880, 75_940)
  expect times_shown(waited_out(hoarded(21))) == (19_880, 53_940)
}

// The trace once it has unrolled, worked out afresh: the whole trip across, and 1800 each way.
data Chart { heist: Heist, width: F64, height: F64, start: Int = 0 }

fn Chart.point(self, time: Int, motion: Int) -> Point {
  Point {
    x: 4.0 + (@width - 4.0) * F64(time - @start) / F64(@heist.time + 400 - @start),
    y: (@height - 8.0) / 2.0 * (1.0 + F64(motion) / 1800.0),
  }
}

// How many pixels there are between a step's line at this time, and the nearest other line.
fn Chart.clearance(self, step: Int, time: Int) -> F64 {
  here = @point(time, @heist.tremors[step].at_ear(time))
  var nearest = 100.0
  for near in time - 100..=time + 100 by 10 {
    // The sum's line is a pixel wider on each side.
    to_sum = @point(near, motion_at_ear(@heist.tremors, near)) - here
    nearest = min(nearest, to_sum.x.hypot(to_sum.y) - 1.0)
    for other, tremor in @heist.tremors {
      apart = @point(near, tremor.at_ear(near)) - here
      if other != step { nearest = min(nearest, apart.x.hypot(apart.y)) }
    }
  }

  nearest
}

// A point of the step's line that's clear of the calm band, where no other line could pass for it.
fn Chart.lone_point(self, step: Int) -> Point {
  tremor = @heist.tremors[step]
  times = List.filled_by((@heist.time - 200 - tremor.at) / 10, tick => tremor.at + tick * 10)
  outside = times.filter(time => tremor.at_ear(time).abs() > 560)
  time =
    outside.max_by(time => (@clearance(step, time) * 100.0).to_int_clamped()) else panic("no swing")
  expect @clearance(step, time) > 2.0
  @point(time, tremor.at_ear(time))
}

// A thin line seldom covers a whole pixel, which then has its ink's hue, give or take some
// rounding.
fn has_hue(seen: TestColor, wanted: TestColor) -> Bool { swatch.distance(seen, wanted) < 20 }

// The canvas has a whole number of pixels, which are stretched a little to fill its box.
fn pixel(tab: BrowserTab, box: BoundingBox, at: Point) -> TestColor {
  x = (at.x.floor() + 0.5) * box.width / box.width.round()
  tab.color_at(css("#trace"), x, (at.y.floor() + 0.5) * box.height / box.height.round())
}

fn check_every_tremor(twins: Twins) {
  (tab, heist) = (twins.tab, twins.heist)
  box = tab.bounding_box(css("#trace"))
  chart = Chart { heist, width: box.width.round(), height: box.height.round() }
  for step, tremor in heist.tremors {
    mark = pixel(tab, box, Point { ..chart.point(tremor.at, 0), y: chart.height - 4.0 })
    expect (step, mark) == (step, swatch.of_region(tremor.region))
    faint = pixel(tab, box, chart.lone_point(step))
    expect has_hue(faint, swatch.of_region(tremor.region)) and 20 < faint.a < 128
  }

  // The first step of each pair swings the sum into the red, until the second cancels it.
  for step in 0..heist.steps_taken() by 2 {
    tremor = heist.tremors[step]
    time = tremor.at + tremor.region.lag + tremor.region.wobble / 4
    sum = pixel(tab, box, chart.point(time, motion_at_ear(heist.tremors, time)))
    expect has_hue(sum, swatch.alarm) and sum.a > 200
  }

  expect tab.name_of(css("#trace")) == "A trace of {heist.steps_taken()} tremors"
  expect tab.texts(css(".trace figcaption")) == ["Every tremor of the night, and their sum in bold"]
}

test "on the way back, every step so far has its mark, its line and its part in the sum"
    with test_tabs {
  set_time_limit(300s)
  var twins = Twins(:spoon)
  for steps in [12, 20] {
    while twins.heist.steps_taken() < steps { twins.step_in_time(1400) }
    twins.pass(1400)
    expect twins.heist.has_loot() and not twins.heist.stage.is_over()
    check_every_tremor(twins)
  }
}

test "at the rope it has a mark for each step of this trip, and lines that ring on from the last"
    with test_tabs {
  set_time_limit(300s)
  var twins = Twins.hoard(open_game())
  twins.play_to(44)
  twins.pass(200)
  (tab, heist) = (twins.tab, twins.heist)
  box = tab.bounding_box(css("#trace"))
  chart = Chart { heist, width: box.width.round(), height: box.height.round(), start: 19_880 }
  for tremor in heist.tremors[20..] {
    mark = pixel(tab, box, Point { ..chart.point(tremor.at, 0), y: chart.height - 4.0 })
    expect mark == swatch.of_region(tremor.region)
  }

  strip = List.filled_by(
    chart.width.to_int_clamped(),
    x => pixel(tab, box, Point { x: F64(x), y: chart.height - 4.0 }).a > 0,
  )
  expect List.filled_by(strip.size - 1, x => strip[x + 1] and not strip[x]).count(it => it) == 24

  // These are the first crests of steps 19 and 20 on the paper, before step 21 has reached him.
  for tremor in heist.tremors[18..20] {
    line = pixel(tab, box, chart.point(19_900, tremor.at_ear(19_900)))
    expect tremor.at_ear(19_900).abs() > 600
      and has_hue(line, swatch.of_region(:belly))
      and line.a > 20
  }

  expect tab.name_of(css("#trace")) == "A trace of 24 tremors"
  expect tab.texts(css(".trace figcaption")) == ["Every tremor of the trip, and their sum in bold"]
}
