// The Hoard's choice at the rope, and how each way out ends, on the page.
import test_tabs { css, wait }
import ./playing {
  Twins, advice, gauges, has_focus, open_game, outcome, press_steadily, progress, stamp,
  wait_out_climb,
}
import ./pointing { slide_off }
import ./screens { Screen }

with test_tabs

const climbing = "Up the rope! Hold your breath…"

test "C does nothing on the way, and at the rope starts a two-second climb that Space can't undo" {
  set_time_limit(120s)
  var twins = Twins.hoard(open_game())
  tab = twins.tab
  expect tab.attribute("The Hoard", "aria-pressed") == some("true")
  expect tab.attribute("Night 1", "aria-pressed") == some("false")
  twins.climb()
  twins.play_to(5)
  twins.climb()
  expect progress(tab) == "5 of 20" and not tab.is_visible("Climb")

  twins.play_to(9)
  twins.pass(360)
  expect gauges(tab)[1..] == ["Candle 37 s", "Gold 0"]
  twins.step()
  expect gauges(tab)[1..] == ["Candle 45 s", "Gold 10"]

  twins.play_to(20)
  expect progress(tab) == "20 of 20" and gauges(tab)[1] == "Candle 36 s"
  expect advice(tab).starts_with("She has 10 gold. Climb, or go for 20 more.")
  tab.press("ctrl+c")
  wait(1s)
  expect tab.is_visible("Climb")
  tab.press("c")
  tab.press("space")
  expect progress(tab) == "20 of 20" and not tab.is_visible("Climb")
  wait(1990ms)
  expect advice(tab) == climbing
  wait(10ms)
  expect advice(tab) == "She's away, and he's still snoring."
}

test "no way of climbing is a step, and each leaves the page with the focus" {
  set_time_limit(120s)
  tab = open_game()
  for way in ["c", "shift+c", "click", "double click", "tap", "space", "enter"] {
    Screen.rope.reach(tab)
    match way {
      "click" => tab.click("Climb")
      "double click" => tab.double_click("Climb")
      "tap" => tab.tap("Climb")
      "space" | "enter" => tab.press_in("Climb", way)
      else => tab.press(way)
    }

    expect (way, advice(tab), progress(tab), has_focus(tab)) == (way, climbing, "20 of 20", true)
  }
}

test "any press at the rope begins the next trip, even after a pointer has slid off Climb" {
  set_time_limit(120s)
  tab = open_game()
  for way in ["space", "enter", "Step", "picture"] {
    Screen.rope.reach(tab)
    slide_off(tab, "Climb")
    match way {
      "Step" => tab.tap("Step")
      "picture" => tab.tap(css("#scene"))
      else => tab.press(way)
    }

    tab.press("c")
    expect (way, progress(tab), tab.is_visible("Climb")) == (way, "1 of 24", false)
    expect advice(tab) == "Belly: two steps, 0.75 s apart."
  }
}

test "a night of the five has no Climb and no gold" {
  set_time_limit(120s)
  tab = open_game()
  stamp(tab, steps: 20)
  expect advice(tab) == climbing and not tab.is_visible("Climb") and gauges(tab).size == 2
}

test "all five trips end in a climb that nobody asked for, and 150 gold" {
  set_time_limit(400s)
  tab = Twins.hoard(open_game(frame_rate: 1), steps: 132).tab
  expect progress(tab) == "30 of 30" and not tab.is_visible("Climb")
  wait_out_climb()
  expect outcome(tab) == [
    "Away with 5 treasures",
    "150 gold in 116.82 s, and his stirring peaked at 67%.",
    "A new best! Your total is now 150 gold.",
  ]
}

test "a steady beat that loses the first night can get away with the Hoard's first treasure" {
  set_time_limit(300s)
  (beat, summary) = each(
    (310ms, "10 gold in 5.89 s, and his stirring peaked at 93%."),
    (2490ms, "10 gold in 47.31 s, and his stirring peaked at 32%."),
  )
  tab = open_game(frame_rate: 1)
  tab.resize(1200, 760)
  tab.click("The Hoard")
  press_steadily(tab, 20, beat)
  tab.press("c")
  wait_out_climb()
  expect outcome(tab)[1] == summary
}
