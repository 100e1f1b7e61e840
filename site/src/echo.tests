// The second half of a double click on a button of a card or of the help.
import test_tabs { BrowserTab, css, open_blank_tab, wait }
import ./playing { briefing, button, gauges, open_game, outcome, progress, steal_spoon }

with test_tabs

// A point in the window, in whole pixels.
data Spot { x: F64, y: F64 }

fn middle(tab: BrowserTab, target: Str) -> Spot {
  box = tab.bounding_box(target)
  Spot { x: (box.x + box.width / 2.0).round(), y: (box.y + box.height / 2.0).round() }
}

type Pointer = mouse | finger

// Clicks or taps whatever is at the spot.
fn Pointer.click(self, tab: BrowserTab, spot: Spot, held_for: Duration = 0s) {
  layer = css(if tab.count(css(".help")) == 1 { ".help" } else { "main" })
  corner = tab.bounding_box(layer)
  (x, y) = (spot.x - corner.x, spot.y - corner.y)
  if self == :mouse {
    tab.point_at(layer, x, y)
    tab.pointer_down()
  } else {
    tab.finger_down(layer, x, y)
  }

  wait(held_for)
  if self == :mouse { tab.pointer_up() } else { tab.finger_up() }
}

// Clicks Show me, and gives the spot.
fn show_me(tab: BrowserTab) -> Spot {
  tab.resize(1200, 760)
  spot = middle(tab, "Show me")
  Pointer.mouse.click(tab, spot)
  spot
}

test "a double click on Show me shows the whole night" {
  set_time_limit(120s)
  tab = open_game()
  tab.set_frame_rate(1)
  spot = show_me(tab)
  wait(100ms)
  Pointer.mouse.click(tab, spot)
  wait(3900ms)
  expect button(tab) == "Take over: 4 of 20"
  wait(19s)
  expect outcome(tab)[0] == "That's how it's done"
}

test "a later click takes over from Show me, and so does a key at once" {
  set_time_limit(120s)
  tab = open_game()
  spot = show_me(tab)
  if each(true, false) {
    wait(600ms)
    Pointer.mouse.click(tab, spot)
  } else {
    wait(100ms)
    tab.press("space")
  }

  wait(3s)
  expect button(tab) == "Step: 2 of 20"
}

test "a double tap on Next night leaves the briefing, and one on the picture is two steps" {
  set_time_limit(120s)
  tab = open_blank_tab()
  tab.add_touch_screen()
  tab.resize(390, 800)
  tab.visit("/")
  tab.set_frame_rate(5)
  steal_spoon(tab, 1400ms)
  spot = middle(tab, "Next night")
  Pointer.finger.click(tab, spot)
  wait(150ms)
  Pointer.finger.click(tab, spot)
  wait(3s)
  expect briefing(tab) == "Night 2 The Golden Egg" and progress(tab) == "0 of 24"
  expect gauges(tab)[1] == "Candle 45 s"
  Pointer.finger.click(tab, spot)
  wait(150ms)
  Pointer.finger.click(tab, spot)
  expect progress(tab) == "2 of 24"
}
