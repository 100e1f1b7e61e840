import test_tabs { css, wait }
import ./playing { has_focus, open_game, outcome, progress, stamp, steal_spoon }

with test_tabs

test "each kind of press takes exactly one step" {
  tab = open_game()
  expect progress(tab) == "0 of 20"
  tab.press("space")
  expect progress(tab) == "1 of 20"
  tab.click("Step")
  expect progress(tab) == "2 of 20"
  tab.press_in("Step", "space")
  expect progress(tab) == "3 of 20"
  tab.press_in("Step", "enter")
  expect progress(tab) == "4 of 20"
  tab.click(css("#scene"))
  expect progress(tab) == "5 of 20"
  tab.tap(css("#scene"))
  tab.tap("Step")
  expect progress(tab) == "7 of 20"
  tab.click(css("#scene"))
  tab.press("space")
  expect progress(tab) == "9 of 20"
  tab.press("r")
  tab.tap(css(".prompt"))
  expect progress(tab) == "1 of 20"
}

test "a key that's held down takes only one step" {
  key = each("space", "enter")
  tab = open_game()
  tab.focus("Step")
  tab.key_down(key)
  for _ in 0..5 { tab.key_repeat(key) }
  tab.key_up(key)
  wait(1s)
  expect progress(tab) == "1 of 20"
}

test "Shift adds no step to a key, and a double click is two presses" {
  tab = open_game()
  tab.press_in("Step", "shift+space")
  tab.press_in("Step", "shift+enter")
  expect progress(tab) == "2 of 20"
  tab.double_click("Step")
  expect progress(tab) == "4 of 20"
}

test "other keys and buttons take no step" {
  tab = open_game()
  tab.press("a")
  tab.press("ctrl+space")
  tab.right_click(css("#scene"))
  expect progress(tab) == "0 of 20"
}

test "steps half a wobble apart get the spoon, and Space goes on to the next night" {
  set_time_limit(120s)
  tab = open_game()
  steal_spoon(tab, 1400ms)

  // The pairs take 5.88 s, and the nine rests 12.6 s.
  expect outcome(tab)
    == ["The Silver Spoon is yours", "There and back in 18.48 s, and his stirring peaked at 8%."]
  expect tab.texts(css(".goals .met span")) == ["Get away", "Keep him to 40%", "Within 19 s"]
  tab.press("space")
  expect tab.texts(css(".briefing h2")) == ["Night 2 The Golden Egg"] and progress(tab) == "0 of 24"
  tab.press("space")
  expect progress(tab) == "1 of 24" and tab.count(css(".overlay-card")) == 0
}

test "stamping wakes him, and presses that come just after that do nothing" {
  set_time_limit(120s)
  tab = open_game()
  stamp(tab)
  wait(1200ms)
  expect tab.is_visible("Fee, fi, fo, fum!")
  stamp(tab)
  expect progress(tab) == "8 of 20"
  wait(1500ms)
  expect outcome(tab)[0] == "He's awake!" and outcome(tab)[1].starts_with("You took 8 of 20 steps.")
  expect tab.texts(css(".outcome button")) == ["Try again", "Show me"]
  tab.press("enter")
  expect progress(tab) == "0 of 20" and tab.texts(css(".gauge")) == ["Stirring 0%", "Candle 45 s"]
}

test "standing still burns the candle out" {
  set_time_limit(120s)
  tab = open_game()
  tab.press("space")
  wait(47s)
  expect outcome(tab)[0] == "The candle went out"
  expect tab.texts(css(".gauge")) == ["Stirring 0%", "Candle 0 s"]
}

test "starting over or changing night in midstep leaves nothing ringing, and Space still steps" {
  set_time_limit(120s)
  tab = open_game()
  stamp(tab)
  tab.press("r")
  expect progress(tab) == "0 of 20"
  stamp(tab)
  tab.click("Start over")
  stamp(tab)
  expect progress(tab) == "8 of 20"
  tab.press_in("Night 4", "space")
  expect progress(tab) == "0 of 30" and tab.attribute("Night 4", "aria-pressed") == some("true")
  tab.press("space")
  wait(300ms)
  expect progress(tab) == "1 of 30" and tab.name_of(css("#meter")) == "The needle is in the green"
}

test "a tap that's interrupted is still one step, and two fingers are two" {
  tab = open_game()
  tab.finger_down(css("#scene"), 200.0, 400.0)
  tab.cancel_touch()
  expect progress(tab) == "1 of 20"
  tab.finger_down(css("#scene"), 200.0, 400.0)
  tab.finger_down(css("#scene"), 600.0, 400.0, finger: 2)
  tab.finger_up()
  tab.finger_up(finger: 2)
  expect progress(tab) == "3 of 20"
}

test "nothing that's done at random breaks the page" {
  set_time_limit(300s)
  expect open_game().run_random_steps(40) succeeds
}

test "the page has the focus from the start, so that the first keys keep their own time stamps" {
  expect has_focus(open_game())
}

test "wherever a click or a tap lands, the page keeps the focus" {
  set_time_limit(180s)
  tab = open_game()
  for part in [
    ".hoard", "[aria-label='Night 5']", ".prompt", "#scene", "h1", "#advice", "#step", "#trace",
    "#meter", ".gauges", "[aria-label=Sound]", "[aria-label='Start over']", ".briefing button",
  ] {
    tab.click(css(part))
    expect (part, has_focus(tab)) == (part, true)
    if tab.count(css(part)) == 0 { continue }
    tab.tap(css(part))
    expect (part, has_focus(tab)) == (part, true)
  }
}
