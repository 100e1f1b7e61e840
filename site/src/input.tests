// That a press is one step and nothing more. focus.tests and double_click.tests have the rest of
// input.stet, and rope.tests has the ways to climb.
import test_tabs { css, wait }
import ./playing { open_game, outcome, progress, stamp }
import ./pointing { Press, middle, middle_of, pointers }
import ./screens { Screen }

with test_tabs

test "each kind of press takes exactly one step" {
  tab = open_game()
  expect progress(tab) == "0 of 20"
  tab.press("space")
  expect progress(tab) == "1 of 20"
  tab.click("Step")
  expect progress(tab) == "2 of 20"
  tab.press_in("Step", "space")
  expect progress(tab) == "3 of 20"
  tab.press_in("Step", "enter")
  expect progress(tab) == "4 of 20"
  tab.click(css("#scene"))
  expect progress(tab) == "5 of 20"
  tab.tap(css("#scene"))
  tab.tap("Step")
  expect progress(tab) == "7 of 20"
  tab.click(css("#scene"))
  tab.press("space")
  expect progress(tab) == "9 of 20"
  tab.press("r")
  tab.tap(css(".prompt"))
  expect progress(tab) == "1 of 20"
}

test "a key that's held down takes only one step" {
  key = each("space", "enter")
  tab = open_game()
  tab.focus("Step")
  tab.key_down(key)
  for _ in 0..5 { tab.key_repeat(key) }
  tab.key_up(key)
  wait(1s)
  expect progress(tab) == "1 of 20"
}

test "Shift adds no step to a key, and a double click is two presses" {
  tab = open_game()
  tab.press_in("Step", "shift+space")
  tab.press_in("Step", "shift+enter")
  expect progress(tab) == "2 of 20"
  tab.double_click("Step")
  expect progress(tab) == "4 of 20"
}

test "other keys and buttons take no step" {
  tab = open_game()
  tab.press("a")
  tab.press("ctrl+space")
  tab.right_click(css("#scene"))
  expect progress(tab) == "0 of 20"
}

test "a tap that's interrupted is still one step, and two fingers are two" {
  tab = open_game()
  tab.finger_down(css("#scene"), 200.0, 400.0)
  tab.cancel_touch()
  expect progress(tab) == "1 of 20"
  tab.finger_down(css("#scene"), 200.0, 400.0)
  tab.finger_down(css("#scene"), 600.0, 400.0, finger: 2)
  tab.finger_up()
  tab.finger_up(finger: 2)
  expect progress(tab) == "3 of 20"
}

test "Space that's still held from a step doesn't dismiss the outcome" {
  set_time_limit(120s)
  tab = open_game()
  stamp(tab)
  tab.key_down("space")
  wait(3s)
  tab.key_repeat("space")
  tab.key_up("space")
  expect outcome(tab).first() == some("He's awake!")
}

test "a key that's still held from a step doesn't close the help" {
  set_time_limit(120s)
  key = each("space", "enter")
  tab = open_game()
  stamp(tab)
  tab.key_down(key)
  wait(3s)
  tab.click("How to play")
  tab.key_repeat(key)
  tab.key_up(key)
  expect tab.is_visible("Got it")
}

test "a tap during the show's climb ends it, even where Show me is about to appear" {
  set_time_limit(120s)
  tab = open_game()
  place = middle(tab, "Show me")
  tab.tap("Show me")
  wait(19s)
  Press.finger.begin(tab, css("#scene"), place)
  Press.finger.end(tab)
  wait(1s)
  expect progress(tab) == "0 of 20"
}

test "no press that began before a card appeared can work any of its buttons" {
  set_time_limit(300s)
  press = each(Press.all)
  (before, card) = each((Screen.show_climbing, Screen.briefing), (Screen.just_woken, Screen.loss))
  tab = open_game()
  card.reach(tab)
  for box in tab.bounding_boxes(css("{card.sign} button")) {
    before.reach(tab)
    press.begin(tab, css("#scene"), middle_of(box))
    wait(400ms)
    expect tab.count(css(card.sign)) == 1
    press.end(tab)
    wait(400ms)
    expect tab.count(css(card.sign)) == 1
  }
}

test "a press that began before Climb appeared doesn't climb" {
  set_time_limit(120s)
  tab = open_game()
  Screen.rope.reach(tab)
  place = middle(tab, "Climb")
  for pointer in pointers {
    tab.press("r")
    stamp(tab, steps: 19)
    pointer.begin(tab, css("#scene"), place)
    pointer.end(tab)
    expect (pointer, tab.is_visible("Climb")) == (pointer, true)
  }

  tab.press("r")
  stamp(tab, steps: 19)
  tab.key_down("c")
  tab.tap("Step")
  tab.key_repeat("c")
  tab.key_up("c")
  expect tab.is_visible("Climb")
}
