import test_tabs { BrowserTab, TestColor, css, wait }
import ../playing { open_game, progress }

with test_tabs

const beard = TestColor { r: 194, g: 96, b: 47, a: 255 }

// Some of his beard in a corner of the picture, in pixels from the picture's own corner.
fn beard_in_corner(tab: BrowserTab) -> (F64, F64)? {
  box = tab.bounding_box(css("#scene"))
  reach = min(box.width, box.height) / 3.0
  for (is_right, is_low) in [(true, false), (true, true), (false, false), (false, true)] {
    for cell in 0..14 * 14 {
      (across, down) = (reach * F64(cell % 14 + 1) / 14.0, reach * F64(cell / 14 + 1) / 14.0)
      x = if is_right { box.width - across } else { across }
      y = if is_low { box.height - down } else { down }
      if tab.color_at(css("#scene"), x, y) == beard { return (x, y) }
    }
  }

  none
}

test "an upright phone shows his face from the belly, and a tap on it is a step" {
  set_time_limit(120s)
  tab = open_game()
  tab.resize(390, 800)
  wait(5s)
  tab.press("space")
  wait(750ms)
  tab.press("space")
  (x, y) = beard_in_corner(tab) else panic("his face is nowhere in view")
  tab.finger_down(css("#scene"), x, y)
  tab.finger_up()
  expect progress(tab) == "3 of 20"
}
