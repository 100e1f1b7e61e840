import math { tau }
import test_tabs { BrowserTab, TestColor, css, open_tab, wait }

with test_tabs

const white = TestColor { r: 255, g: 255, b: 255, a: 255 }
const green = TestColor { r: 127, g: 240, b: 192, a: 255 }

fn color_of(tab: BrowserTab, point: Point) -> TestColor {
  box = tab.bounding_box(css("#scene"))
  camera = Camera(box.width, box.height, 0.0)
  at = camera.offset + point * camera.scale
  tab.color_at(css("#scene"), at.x, at.y)
}

// The color on the dial's rim, this far round, while the thief is on the first foothold.
fn rim_color(tab: BrowserTab, turn: F64) -> TestColor {
  spot = footholds.spot_of(Heist(:spoon).route, 0)
  middle = Spot { ..spot, depth: 0.0 }.at_rest() - Point { y: 145.0 }
  color_of(tab, middle + Point { x: (turn * tau).sin(), y: -(turn * tau).cos() } * 46.0)
}

test "the dial's bead is in the green half a wobble after a step, and at the top after a whole one" {
  tab = open_tab("/")
  tab.press("space")
  wait(380ms)
  expect rim_color(tab, 0.25) == white and rim_color(tab, 0.5) == green
  wait(380ms)
  expect rim_color(tab, 0.5) == white and rim_color(tab, 0.25) != white
  wait(750ms)
  expect rim_color(tab, 0.0) == white and rim_color(tab, 0.5) == green
}

test "the thief is drawn on the foothold that she has reached" {
  tab = open_tab("/")
  tab.press("space")
  wait(750ms)
  tab.press("space")
  wait(750ms)
  for index in 0..3 {
    hat = footholds.spot_of(Heist(:spoon).route, index).at_rest() - Point { y: 75.0 }
    expect (color_of(tab, hat) == TestColor { r: 255, g: 93, b: 93, a: 255 }) == (index == 1)
  }
}
