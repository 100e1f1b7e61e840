import test_tabs { BoundingBox, BrowserTab, css, wait }
import ../playing { Twins, open_game, progress }
import ./pixels { scene_pixel }
import ./swatch

with test_tabs

// Some of his beard in a corner of the picture, in pixels from the picture's own corner.
fn beard_in_corner(tab: BrowserTab) -> (F64, F64)? {
  box = tab.bounding_box(css("#scene"))
  reach = min(box.width, box.height) / 3.0
  for (is_right, is_low) in [(true, false), (true, true), (false, false), (false, true)] {
    for cell in 0..14 * 14 {
      (across, down) = (reach * F64(cell % 14 + 1) / 14.0, reach * F64(cell / 14 + 1) / 14.0)
      x = if is_right { box.width - across } else { across }
      y = if is_low { box.height - down } else { down }
      if scene_pixel(tab, x, y) == swatch.beard { return (x, y) }
    }
  }

  none
}

test "an upright phone shows his face from the belly, and a tap on it is a step" {
  set_time_limit(120s)
  tab = open_game()
  tab.resize(390, 800)
  wait(5s)
  tab.press("space")
  wait(750ms)
  tab.press("space")
  (x, y) = beard_in_corner(tab) else panic("his face is nowhere in view")
  tab.finger_down(css("#scene"), x, y)
  tab.finger_up()
  expect progress(tab) == "3 of 20"
}

test "a wide window has no portrait" {
  set_time_limit(120s)
  tab = open_game()
  wait(5s)
  tab.press("space")

  // The portrait's rim would cross this short line, which runs down from the top near the right.
  for (width, has_portrait) in [(1280, false), (390, true)] {
    tab.resize(width, 800, pixel_ratio: 2.0)
    edges = List.filled_by(40, y => scene_pixel(tab, F64(width - 55), F64(y) / 2.0))
    expect edges.has(swatch.moonlight) == has_portrait
  }
}

// Whether there's any white of an eye in the portrait, around the eye that's nearer the thief.
fn is_peeking(tab: BrowserTab) -> Bool {
  List
    .filled_by(16 * 16, cell => {
      scene_pixel(tab, 328.0 + F64(cell % 16), 32.0 + F64(cell / 16))
    })
    .has(swatch.white_of_eye)
}

test "the portrait shows him asleep after a canceled pair, and peeking as he stirs" {
  set_time_limit(120s)
  var twins = Twins(:spoon)
  twins.tab.resize(390, 800, pixel_ratio: 2.0)
  twins.pass(5000)
  for _ in 0..2 { twins.step_in_time(0) }
  expect beard_in_corner(twins.tab) is not none and not is_peeking(twins.tab)
  for _ in 0..2 { twins.step() }
  while twins.heist.stir < 135_000 and not twins.heist.stage.is_over() { twins.pass(50) }
  expect twins.heist.stage == :sneaking and is_peeking(twins.tab)
}

const narrow_windows = [(390, 800), (360, 640), (375, 667), (320, 660), (768, 1024), (860, 900)]

// In each narrow window, a corner must show him, with no card over that place.
fn check_corners(tab: BrowserTab) {
  for (width, height) in narrow_windows {
    tab.resize(width, height)
    picture = tab.bounding_box(css("#scene"))
    (x, y) = beard_in_corner(tab) else panic("his face is nowhere in view at {width} by {height}")
    found = BoundingBox { x: picture.x + x, y: picture.y + y, width: 1.0, height: 1.0 }
    expect tab.count(css(".overlay-card")) == 0
      or not tab.bounding_box(css(".overlay-card")).overlaps(found)
  }
}

test "any narrow window shows his face before a night, out, back, on the rope and under a card" {
  set_time_limit(300s)
  var twins = Twins(:spoon)
  twins.pass(5000)
  check_corners(twins.tab)
  for step in 1..=20 {
    twins.step_in_time(1400)
    if step is 2 | 6 | 15 | 19 { check_corners(twins.tab) }
  }

  twins.pass(1800)
  check_corners(twins.tab)
  twins.pass(2000)
  expect twins.tab.count(css(".goals")) == 1
  check_corners(twins.tab)
}
