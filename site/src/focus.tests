// What Space and Enter do after a click that works nothing.
import test_tabs { BrowserTab, css }
import ./playing { Twins, advice, briefing, button, gauges, open_game, progress, steal_spoon }
import ./pointing { middle_of, point_at, slide_off, slide_to, top_layer }
import ./screens { Screen }

with test_tabs

test "after a click on the top bar is called off, a key at the rope begins the next trip" {
  set_time_limit(300s)
  var twins = Twins.hoard(open_game(frame_rate: 1))
  tab = twins.tab
  tab.resize(1200, 760)
  twins.play_to(44)
  expect button(tab) == "Step: 24 of 24" and gauges(tab)[2] == "Gold 30"
  for target in ["Night 3", "Sound", "How to play", "Start over"] {
    tab.right_click(target)
    slide_off(tab, target)
  }

  tab.press(each("space", "enter"))
  expect button(tab) == "Step: 1 of 28" and gauges(tab)[2] == "Gold 30"
  expect tab.attribute("Sound", "aria-pressed") == some("true") and tab.count(css(".help")) == 0
}

test "a slide off a card's button doesn't give it Space, but Tab does" {
  set_time_limit(300s)
  tab = open_game()
  tab.resize(1200, 760)
  slide_off(tab, "Show me")
  tab.press("space")
  expect button(tab) == "Step: 1 of 20" and advice(tab) == "Belly: two steps, 0.75 s apart."

  tab.click("Start over")
  steal_spoon(tab, 1400ms)
  slide_off(tab, "Try again")
  tab.press("space")
  expect briefing(tab) == "Night 2 The Golden Egg" and progress(tab) == "0 of 24"

  // Between Step and Night 3 lie Show me, the three tools, the Hoard and two nights.
  for _ in 0..8 { tab.press("shift+tab") }
  tab.press("space")
  expect briefing(tab) == "Night 3 The Fat Purse" and progress(tab) == "0 of 28"
}

// Every click that works nothing, on whatever the screen has. `check` is called after each.
fn click_idly(tab: BrowserTab, screen: Screen, check: fn(Str)) {
  (buttons, words, pictures) = match screen {
    :help => (".help button", ".help :is(h2, svg)", ".help ul")
    :loss => ("button", "h1, .outcome h2, #step, canvas", "#scene")
    else => ("button:not(#step)", "h1, #advice, #trace", "#scene, #step, .briefing h2")
  }

  layer = top_layer(tab)
  for box in tab.bounding_boxes(css(buttons)) {
    point_at(tab, layer, middle_of(box))
    slide_to(tab, css(if screen == :help { ".help h2" } else { "h1" }))
    check("a slide off {box.x}, {box.y}")
  }

  for box in tab.bounding_boxes(css("{buttons}, {pictures}")) {
    point_at(tab, layer, middle_of(box))
    tab.right_click(layer)
    check("a right click at {box.x}, {box.y}")
  }

  for box in tab.bounding_boxes(css(words)) {
    point_at(tab, layer, middle_of(box))
    tab.double_click(layer)
    check("a double click at {box.x}, {box.y}")
  }
}

fn focused_button(tab: BrowserTab) -> List<Text> { tab.texts(css("button:focus")) }

test "on any screen, after any click that works nothing, a key does what it would have done" {
  set_time_limit(300s)
  screen = each(Screen.briefing, Screen.on_foot, Screen.rope, Screen.loss, Screen.help)
  (key, uses_tab) = each(("space", false), ("enter", true))
  tab = open_game(frame_rate: 1)
  tab.resize(800, 600)
  var results: List<Text> = []
  for is_fidgety in [false, true] {
    screen.reach(tab, in_hoard: true)
    if uses_tab and screen != :help { tab.focus("Night 3") }
    (shown, focused) = (tab.screen(), focused_button(tab))
    if is_fidgety {
      click_idly(tab, screen, click => {
        // A later click could hide an earlier one's harm, so no other button may ever get the keys.
        expect (click, focused_button(tab).filter(it => not focused.has(it))) == (click, [])
      })
    }

    expect tab.screen() == shown
    tab.press(key)
    expect tab.screen() != shown
    results.push(tab.screen())
  }

  expect results[1] == results[0]
}

test "a press that steps takes the keys back from a button that Tab had reached" {
  set_time_limit(120s)
  tab = open_game()
  for index, part in [".briefing h2", "#scene", "#step"] {
    tab.focus("Start over")
    tab.click(css(part))
    tab.press("space")
    expect (part, progress(tab)) == (part, "{2 * index + 2} of 20")
  }
}
