import test_tabs { BrowserTab, TestColor, css, open_blank_tab, open_tab, wait }
import ../night { Night }
import ../playing { Twins, open_game, small_windows, stamp }
import ./pixels { camera_in, color_of, dial_color, dial_over, on_screen }
import ./swatch

with test_tabs

// The color on the dial's rim, this far round, while the thief is on the first foothold.
fn rim_color(tab: BrowserTab, phase: F64) -> TestColor {
  dial_color(tab, dial_over(Night.spoon.route(), 0), phase)
}

test "the dial's bead is in the green half a wobble after a step, and at the top after a whole one" {
  tab = open_tab("/")
  tab.press("space")
  wait(380ms)
  expect rim_color(tab, 0.25) == swatch.bead and rim_color(tab, 0.5) == swatch.calm
  wait(380ms)
  expect rim_color(tab, 0.5) == swatch.bead and rim_color(tab, 0.25) != swatch.bead
  wait(750ms)
  expect rim_color(tab, 0.0) == swatch.bead and rim_color(tab, 0.5) == swatch.calm
}

test "the thief is drawn on the foothold that she has reached" {
  tab = open_tab("/")
  tab.press("space")
  wait(750ms)
  tab.press("space")
  wait(750ms)
  for index in 0..3 {
    hat = footholds.spot_of(Heist(:night(:spoon)).route, index).at_rest() - Point { y: 75.0 }
    expect (color_of(tab, hat) == swatch.hat) == (index == 1)
  }
}

test "all the way out and back, she's drawn on her foothold, under a dial at that region's rate" {
  set_time_limit(300s)
  var twins = Twins(:spoon)
  route = twins.heist.choice.route()
  for step, foothold in route {
    twins.step_in_time(1400)
    twins.pass(foothold.region.wobble / 4 / 10 * 10)
    spot = footholds.spot_of(route, step)
    hat = Surface(twins.heist, twins.heist.time).point(spot) - Point { y: 75.0 }
    expect (step, color_of(twins.tab, hat)) == (step, swatch.hat)
    if foothold.place > 0 { continue }

    // The bead has gone a quarter of the way round, and the green is at the bottom.
    expect dial_color(twins.tab, dial_over(route, step), 0.25) == swatch.bead
    expect dial_color(twins.tab, dial_over(route, step), 0.5) == swatch.calm
  }
}

test "the last night has no dial" {
  tab = open_tab("/")
  tab.click("Night 5")
  tab.press("space")
  wait(100ms)
  middle = dial_over(Night.moon.route(), 0)
  expect dial_color(tab, middle, 0.5) != swatch.calm
  tab.click("Night 1")
  tab.press("space")
  wait(100ms)
  expect dial_color(tab, middle, 0.5) == swatch.calm
}

// The wall is dark, and the top of the nightshirt is pale.
fn is_nightshirt(tab: BrowserTab, point: Point) -> Bool { color_of(tab, point).g > 100 }

test "the nightshirt sinks behind the thief after a step, and then rises" {
  tab = open_tab("/")
  skyline = Spot { x: 232.0, depth: 0.0 }.at_rest()
  (above, below) = (skyline + Point { x: -22.0, y: 8.0 }, skyline + Point { x: -22.0, y: 24.0 })
  wait(100ms)
  expect is_nightshirt(tab, below) and not is_nightshirt(tab, above)
  tab.press("space")
  wait(375ms)
  expect not is_nightshirt(tab, below)
  wait(750ms)
  expect is_nightshirt(tab, above)
}

// How much paler the cloth at this spot is now, in red, than it was while he lay still.
fn paling(twins: Twins, spot: Spot, at_rest: TestColor) -> Int {
  color_of(twins.tab, Surface(twins.heist, twins.heist.time).point(spot)).r - at_rest.r
}

// When the spot is next at its lowest, and then at its highest.
fn trough_and_crest(heist: Heist, spot: Spot, wobble: Int) -> (Int, Int) {
  times = List.filled_by(wobble * 3 / 4 / 10, tick => heist.time + tick * 10)
  trough = times.max_by(time => (Surface(heist, time).point(spot).y * 10.0).to_int_clamped())
    else panic("no times")
  (trough, trough + wobble / 2)
}

test "a step on any region, out or back, darkens the cloth as it sinks and pales it as it rises" {
  set_time_limit(300s)
  var twins = Twins(:spoon)
  route = twins.heist.choice.route()

  // These are the first steps onto each region. Each spot is in a pale stripe just below her feet.
  watched = [0, 4, 8, 10, 12, 16]
  spots = watched.map(step => {
    Spot { ..footholds.spot_of(route, step), depth: if step < 10 { 0.24 } else { 0.575 } }
  })

  at_rest = spots.map(spot => color_of(twins.tab, spot.at_rest()))
  for index, step in watched {
    while twins.heist.steps_taken() <= step { twins.step_in_time(1400) }
    (stepped_at, wobble) = (twins.heist.time, route[step].region.wobble)
    (trough, crest) = trough_and_crest(twins.heist, spots[index], wobble)
    twins.pass(trough - twins.heist.time)
    expect paling(twins, spots[index], at_rest[index]) < -10
    twins.pass(crest - trough)
    expect paling(twins, spots[index], at_rest[index]) > 10

    // A wobble and a half cancels too.
    twins.pass(stepped_at + wobble * 3 / 2 - twins.heist.time)
    twins.step()
  }
}

test "the candle on the wall is half gone at half time" {
  set_time_limit(120s)
  tab = open_game()
  tab.press("space")
  wait(22_500ms)

  // Its top goes down from 94 to 162.
  expect color_of(tab, Point { x: 1054.0, y: 132.0 }) == swatch.wax
  expect color_of(tab, Point { x: 1054.0, y: 124.0 }) != swatch.wax
}

test "he opens his eyes when he wakes" {
  set_time_limit(120s)
  tab = open_game()
  stamp(tab)
  wait(13s)

  // This is the outer corner of his further eye, once his head is up and has stopped shaking.
  corner = head_center
    + Point { x: 57.0 * 0.45.cos() + 25.0 * 0.45.sin(), y: 57.0 * 0.45.sin() - 25.0 * 0.45.cos() }
  expect color_of(tab, corner) == swatch.white_of_eye
}

// Whether some of the lettering beside the dial has this color.
fn is_verdict_in(tab: BrowserTab, color: TestColor) -> Bool {
  start = dial_over(Night.spoon.route(), 1) - Point { x: 132.0, y: 14.0 }
  List.filled_by(20, x => start + Point { x: F64(x) * 1.5 }).any(at => color_of(tab, at) == color)
}

test "a good step's verdict is green, and a bad one's is red" {
  set_time_limit(120s)
  (gap, color) = each((750ms, swatch.calm), (1500ms, swatch.alarm))
  tab = open_tab("/")
  tab.press("space")
  wait(gap)
  expect not is_verdict_in(tab, color)
  tab.press("space")
  wait(400ms)
  expect is_verdict_in(tab, color)
}

test "the spoon lies at his throat until the last step of the trip out" {
  tab = open_tab("/")
  bowl = Spot { x: 985.0, depth: 0.0 }.at_rest() + Point { x: 4.0, y: -31.0 }
  stamp(tab, steps: 9)
  wait(20ms)
  expect color_of(tab, bowl) == swatch.spoon
  tab.press("space")
  wait(20ms)
  expect color_of(tab, bowl) != swatch.spoon
}

fn view_of(width: F64, height: F64, camera_x: F64) -> Area {
  Camera(width, height, camera_x).sees(Area { left: 0.0, top: 0.0, right: width, bottom: height })
}

fn around(point: Point, reach: F64) -> Area {
  Area {
    left: point.x - reach,
    top: point.y - reach,
    right: point.x + reach,
    bottom: point.y + reach,
  }
}

test "wherever the camera lags to, either his face is in view or the portrait is, clear of her" (
  night: Night,
  width: u8,
  height: u8,
) {
  route = night.route()
  for camera_x in 200..=1200 by 25 {
    view = view_of(320.0 + F64(width) * 4.0, 96.0 + F64(height) * 4.0, F64(camera_x))
    for step in 0..route.size {
      feet = footholds.spot_of(route, step).at_rest()
      frame = portrait_frame(view, Pose { feet }, none) else {
        // This is the end of his further eyebrow.
        expect view.right > 1270.0
        continue
      }

      expect view.right < 1280.0
      expect view.left < frame.left and frame.right < view.right and view.top < frame.top
      expect frame.bottom < 600.0
      expect not frame.overlaps(around(feet - Point { y: 40.0 }, 45.0))
      expect not frame.overlaps(around(dial_middle(Pose { feet }), 60.0))
    }
  }
}

test "while the camera keeps within a stride of her, a phone's portrait stays at the top right" {
  (width, height) = each((390.0, 455.0), (360.0, 295.0), (320.0, 230.0))
  route = each(Night.all).route()
  for step in 0..route.size {
    feet = footholds.spot_of(route, step).at_rest()
    for lag in [-75.0, 0.0, 75.0] {
      view = view_of(width, height, feet.x + lag)
      frame = portrait_frame(view, Pose { feet }, none) else continue
      expect frame.right > view.right - 10.0 and frame.top < view.top + 10.0
    }
  }
}

// This looks where the camera would have the point if it were on the thief, at the belly.
fn check_opens_on_thief(tab: BrowserTab) {
  wait(50ms)
  hat = Point { x: 156.0, y: 260.0 }
  expect color_of(tab, hat) == swatch.hat
  picture = tab.bounding_box(css("#scene"))
  feet = on_screen(camera_in(tab), Point { x: 165.0, y: 345.0 })
  expect picture.y + feet.y < tab.bounding_box(css(".briefing")).y

  tab.press("space")
  wait(100ms)
  expect rim_color(tab, 0.5) == swatch.calm
  expect rim_color(tab, 0.95) == swatch.alarm
  for phase in [0.25, 0.75] { expect rim_color(tab, phase) == swatch.dial_rim }
}

test "an upright phone opens on the thief and has the dial in view at once, even after he woke" {
  set_time_limit(120s)
  tab = open_blank_tab()
  tab.resize(390, 800, pixel_ratio: 2.0)
  tab.visit("/")
  if each(false, true) { tab.click("The Hoard") }
  check_opens_on_thief(tab)

  // His waking takes the camera to his face.
  stamp(tab)
  wait(3s)
  tab.click("Try again")
  check_opens_on_thief(tab)
}

// How wide the sack is, measured through its middle, which is behind her.
fn sack_width(twins: Twins) -> Int {
  heist = twins.heist
  feet = Surface(heist, heist.time).point(footholds.spot_of(heist.route, heist.steps_taken() - 1))
  behind = if heist.has_loot() { 1.0 } else { -1.0 }
  List
    .filled_by(60, x => feet + Point { x: behind * F64(x), y: -36.0 })
    .count(at => color_of(twins.tab, at) == swatch.sack)
}

test "in the Hoard the sack swells, the candle grows back, and the rope shows the next trip" {
  set_time_limit(300s)
  var twins = Twins.hoard(open_game()), widths = List<Int>()
  tab = twins.tab
  tab.set_frame_rate(1)
  candle_top = Point { x: 1054.0, y: 100.0 }
  twins.play_to(9)
  twins.pass(300)
  widths.push(sack_width(twins))
  expect color_of(tab, candle_top) != swatch.wax
  twins.play_to(10)
  twins.pass(300)
  widths.push(sack_width(twins))
  expect color_of(tab, candle_top) == swatch.wax

  // Night 2 has a foothold of the belly here, and night 1 doesn't. Its egg is at his throat.
  patch = footholds.spot_of(Night.egg.route(), 3)
  for steps in [19, 20] {
    twins.play_to(steps)
    twins.pass(300)
    surface = Surface(twins.heist, twins.heist.time)
    egg = surface.point(Spot { x: 985.0, depth: 0.0 }) - Point { y: 16.0 }
    expect (color_of(tab, egg) == swatch.egg) == (steps == 20)
    expect (color_of(tab, surface.point(patch)) == swatch.of_region(:belly)) == (steps == 20)
  }

  for steps in [32, 58] {
    twins.play_to(steps)
    twins.pass(300)
    widths.push(sack_width(twins))
  }

  expect widths[0] > 0
  for treasures in 1..=3 { expect widths[treasures] >= widths[treasures - 1] + 4 }
}

test "in any window, Climb covers neither the thief, the dial, the next treasure, his face nor Step" {
  set_time_limit(300s)
  var twins = Twins.hoard(open_game(frame_rate: 1))
  tab = twins.tab
  twins.play_to(20)
  for (width, height) in small_windows[..]
      + [(360, 640), (390, 800), (320, 1100), (800, 370), (1280, 800)] {
    tab.resize(width, height)
    (button, picture) = (tab.bounding_box("Climb"), tab.bounding_box(css("#scene")))
    (left, top) = (button.x - picture.x, button.y - picture.y)
    covered = camera_in(tab)
      .sees(Area { left, top, right: left + button.width, bottom: top + button.height })
    var kept_clear: List<Area> = [
      around(head_center, 90.0),
      around(Point { x: 985.0, y: 360.0 }, 25.0),
    ]
    for steps in [20, 44, 72, 102] {
      // However he's shaken, the cloth sinks no further than 63 units.
      feet = footholds.spot_of(twins.heist.route, steps - 1).at_rest()
      kept_clear.push(Area { ..Pose { feet }.area(), bottom: feet.y + 63.0 })
      kept_clear.push(around(dial_middle(Pose { feet }), 60.0))
    }

    expect (width, height, kept_clear.find_where(area => area.overlaps(covered)))
      == (width, height, none)
    expect not button.overlaps(tab.bounding_box("Step"))
  }
}
