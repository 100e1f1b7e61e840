// What Space and Enter do after a click that works nothing.
import test_tabs { BrowserTab, css, wait }
import ./playing { Twins, advice, briefing, button, gauges, open_game, progress, steal_spoon }

with test_tabs

fn slide_off(tab: BrowserTab, target: Str) {
  tab.hover(target)
  tab.pointer_down()
  tab.hover(css("#trace"))
  tab.pointer_up()
}

test "after a click on the top bar is called off, a key at the rope begins the next trip" {
  set_time_limit(300s)
  var twins = Twins.hoard(open_game())
  tab = twins.tab
  tab.resize(1200, 760)
  tab.set_frame_rate(1)
  twins.play_to(44)
  expect button(tab) == "Step: 24 of 24" and gauges(tab)[2] == "Gold 30"
  for target in ["Night 3", "Sound", "How to play", "Start over"] {
    tab.right_click(target)
    slide_off(tab, target)
  }

  tab.press(each("space", "enter"))
  expect button(tab) == "Step: 1 of 28" and gauges(tab)[2] == "Gold 30"
  expect tab.attribute("Sound", "aria-pressed") == some("true") and tab.count(css(".help")) == 0
}

test "a slide off a card's button doesn't give it Space, but Tab does" {
  set_time_limit(300s)
  tab = open_game()
  tab.resize(1200, 760)
  slide_off(tab, "Show me")
  tab.press("space")
  expect button(tab) == "Step: 1 of 20" and advice(tab) == "Belly: two steps, 0.75 s apart."

  tab.click("Start over")
  steal_spoon(tab, 1400ms)
  slide_off(tab, "Try again")
  tab.press("space")
  expect briefing(tab) == "Night 2 The Golden Egg" and progress(tab) == "0 of 24"

  // Between Step and Night 3 lie Show me, the three tools, the Hoard and two nights.
  for _ in 0..8 { tab.press("shift+tab") }
  tab.press("space")
  expect briefing(tab) == "Night 3 The Fat Purse" and progress(tab) == "0 of 28"
}
