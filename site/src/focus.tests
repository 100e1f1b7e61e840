// Which button Space and Enter work, after Tab and after whatever a pointer has done.
import test_tabs { BrowserTab, css, wait }
import ./playing {
  Twins, advice, briefing, button, gauges, has_focus, open_game, progress, stamp, steal_spoon,
}
import ./pointing { middle_of, point_at, slide_off, slide_to, top_layer }
import ./screens { Screen }

with test_tabs

test "after a click on the top bar is called off, a key at the rope begins the next trip" {
  set_time_limit(300s)
  var twins = Twins.hoard(open_game(frame_rate: 1))
  tab = twins.tab
  tab.resize(1200, 760)
  twins.play_to(44)
  expect button(tab) == "Step: 24 of 24" and gauges(tab)[2] == "Gold 30"
  for target in ["Night 3", "Sound", "How to play", "Start over"] {
    tab.right_click(target)
    slide_off(tab, target)
  }

  tab.press(each("space", "enter"))
  expect button(tab) == "Step: 1 of 28" and gauges(tab)[2] == "Gold 30"
  expect tab.attribute("Sound", "aria-pressed") == some("true") and tab.count(css(".help")) == 0
}

test "a slide off a card's button doesn't give it Space, but Tab does" {
  set_time_limit(300s)
  tab = open_game()
  tab.resize(1200, 760)
  slide_off(tab, "Show me")
  tab.press("space")
  expect button(tab) == "Step: 1 of 20" and advice(tab) == "Belly: two steps, 0.75 s apart."

  tab.click("Start over")
  steal_spoon(tab, 1400ms)
  slide_off(tab, "Try again")
  tab.press("space")
  expect briefing(tab) == "Night 2 The Golden Egg" and progress(tab) == "0 of 24"

  // Between Step and Night 3 lie Show me, the three tools, the Hoard and two nights.
  for _ in 0..8 { tab.press("shift+tab") }
  tab.press("space")
  expect briefing(tab) == "Night 3 The Fat Purse" and progress(tab) == "0 of 28"
}

// Every click that works nothing, on whatever the screen has. `check` is called after each.
fn click_idly(tab: BrowserTab, screen: Screen, check: fn(Str)) {
  (buttons, words, pictures) = match screen {
    :help => (".help button", ".help :is(h2, svg)", ".help ul")
    :loss => ("button", "h1, .outcome h2, #step, canvas", "#scene")
    else => ("button:not(#step)", "h1, #advice, #trace", "#scene, #step, .briefing h2")
  }

  layer = top_layer(tab)
  for box in tab.bounding_boxes(css(buttons)) {
    point_at(tab, layer, middle_of(box))
    slide_to(tab, css(if screen == :help { ".help h2" } else { "h1" }))
    check("a slide off {box.x}, {box.y}")
  }

  for box in tab.bounding_boxes(css("{buttons}, {pictures}")) {
    point_at(tab, layer, middle_of(box))
    tab.right_click(layer)
    check("a right click at {box.x}, {box.y}")
  }

  for box in tab.bounding_boxes(css(words)) {
    point_at(tab, layer, middle_of(box))
    tab.double_click(layer)
    check("a double click at {box.x}, {box.y}")
  }
}

fn focused_button(tab: BrowserTab) -> List<Text> { tab.texts(css("button:focus")) }

test "on any screen, after any click that works nothing, a key does what it would have done" {
  set_time_limit(300s)
  screen = each(Screen.briefing, Screen.on_foot, Screen.rope, Screen.loss, Screen.help)
  (key, uses_tab) = each(("space", false), ("enter", true))
  tab = open_game(frame_rate: 1)
  tab.resize(800, 600)
  var results: List<Text> = []
  for is_fidgety in [false, true] {
    screen.reach(tab, in_hoard: true)
    if uses_tab and screen != :help { tab.focus("Night 3") }
    (shown, focused) = (tab.screen(), focused_button(tab))
    if is_fidgety {
      click_idly(tab, screen, click => {
        // A later click could hide an earlier one's harm, so no other button may ever get the keys.
        expect (click, focused_button(tab).filter(it => not focused.has(it))) == (click, [])
      })
    }

    expect tab.screen() == shown
    tab.press(key)
    expect tab.screen() != shown
    results.push(tab.screen())
  }

  expect results[1] == results[0]
}

test "a press that steps takes the keys back from a button that Tab had reached" {
  set_time_limit(120s)
  tab = open_game()
  for index, part in [".briefing h2", "#scene", "#step"] {
    tab.focus("Start over")
    tab.click(css(part))
    tab.press("space")
    expect (part, progress(tab)) == (part, "{2 * index + 2} of 20")
  }
}

test "the page has the focus from the start, so that the first keys keep their own time stamps" {
  expect has_focus(open_game())
}

test "wherever a click or a tap lands, the page keeps the focus" {
  set_time_limit(180s)
  tab = open_game()
  for part in [
    ".hoard", "[aria-label='Night 5']", ".prompt", "#scene", "h1", "#advice", "#step", "#trace",
    "#meter", ".gauges", "[aria-label=Sound]", "[aria-label='Start over']", ".briefing button",
  ] {
    tab.click(css(part))
    expect (part, has_focus(tab)) == (part, true)
    if tab.count(css(part)) == 0 { continue }
    tab.tap(css(part))
    expect (part, has_focus(tab)) == (part, true)
  }
}

test "Space goes on to the next night after a click on the picture, on Sound or through the help" {
  set_time_limit(300s)
  tab = open_game()
  steal_spoon(tab, 1400ms)
  tab.click(each(css("#scene"), "Sound", "How to play"))
  if tab.is_visible("Got it") { tab.click("Got it") }
  tab.press("space")
  expect briefing(tab) == "Night 2 The Golden Egg" and progress(tab) == "0 of 24"
}

test "Space on Try again, when Tab has reached it, plays the same night" {
  set_time_limit(120s)
  tab = open_game()
  steal_spoon(tab, 1400ms)
  tab.press("tab")
  expect tab.is_focused("Try again")
  tab.press("space")
  expect briefing(tab) == "Night 1 The Silver Spoon"
}

test "while the outcome shows, each button that Tab reaches keeps its own keys" {
  set_time_limit(300s)
  key = each("space", "enter")
  tab = open_game(frame_rate: 1)

  // From Try again: how many times to press Tab, or Shift and Tab, and what then shows.
  for (tabs, shown) in [
    (1, css("#advice em")),
    (2, css(".outcome")),
    (-1, css(".help")),
    (-2, css(".game:has(.outcome) [aria-label=Sound][aria-pressed=false]")),
    (-4, css(".briefing h2", text: "The Hoard")),
    (-5, css(".briefing h2", text: "Night 5 The Bottled Moon")),
  ] {
    Screen.loss.reach(tab)
    for _ in 0..tabs.abs() {
      tab.press(if tabs > 0 { "tab" } else { "shift+tab" })
    }

    tab.press(key)
    expect (shown, tab.count(shown)) == (shown, 1)
    tab.press("escape")
  }
}

// Whatever a pointer can do while a card shows, short of beginning a night.
type Fidget = click(Text) | tap(Text) | right_click(Text) | slide_off_step | help(Text)

fn fidgets() -> List<Fidget> {
  parts = ["#scene", "h1", ".outcome h2", "#step", "#trace", "[aria-label=Sound]"]
  parts.map(part => Fidget.click(part))
    + parts.map(part => Fidget.tap(part))
    + [:right_click("#scene"), :right_click("#step"), :slide_off_step]
    + [:help("escape"), :help("space"), :help("enter")]
}

fn Fidget.perform(self, tab: BrowserTab) {
  match self {
    :click(part) => tab.click(css(part))
    :tap(part) => tab.tap(css(part))
    :right_click(part) => tab.right_click(css(part))
    :slide_off_step => slide_off(tab, css("#step"))
    :help(closing_key) => {
      tab.click("How to play")
      tab.press(closing_key)
    }
  }
}

test "whatever the pointer has done, a fresh key works the first button and a held one doesn't" {
  set_time_limit(300s)
  key = each("space", "enter")
  tab = open_game(frame_rate: 1)
  tab.click("Night 3")
  for fidget in fidgets() {
    // A key that's down already can't close the help.
    is_held = fidget != :help(key)
    stamp(tab)
    if is_held { tab.key_down(key) }
    wait(3s)
    fidget.perform(tab)
    if is_held {
      tab.key_repeat(key)
      tab.key_up(key)
    }

    expect (fidget, tab.count(css(".outcome"))) == (fidget, 1)

    // The fresh key is held for a moment too, which mustn't go on to take a step.
    tab.key_down(key)
    tab.key_repeat(key)
    tab.key_up(key)
    expect (fidget, briefing(tab), progress(tab)) == (fidget, "Night 3 The Fat Purse", "0 of 28")
  }
}

test "after Show me, a fresh key plays the same night wherever the focus has been" {
  set_time_limit(300s)
  tab = open_game(frame_rate: 1)
  for fidget in [Fidget.click("h1"), :click("[aria-label=Sound]"), :help("escape")] {
    Screen.end_of_show.reach(tab)
    fidget.perform(tab)
    expect tab.is_visible("Let me try")
    tab.press("enter")
    expect (fidget, briefing(tab)) == (fidget, "Night 1 The Silver Spoon")
  }
}
