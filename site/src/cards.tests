import test_tabs { BrowserTab, css, wait }
import ./playing {
  briefing, night_stars, open_game, outcome, press_steadily, progress, stamp, steal_spoon,
}
import ./pointing { Press, middle, middle_of, slide_off }
import ./screens { Screen }

with test_tabs

test "Space that's still held from a step doesn't dismiss the outcome" {
  set_time_limit(120s)
  tab = open_game()
  stamp(tab)
  tab.key_down("space")
  wait(3s)
  tab.key_repeat("space")
  tab.key_up("space")
  expect outcome(tab).first() == some("He's awake!")
}

test "a tap during the show's climb ends it, even where Show me is about to appear" {
  set_time_limit(120s)
  tab = open_game()
  place = middle(tab, "Show me")
  tab.tap("Show me")
  wait(19s)
  Press.finger.begin(tab, css("#scene"), place)
  Press.finger.end(tab)
  wait(1s)
  expect progress(tab) == "0 of 20"
}

test "no press that began before a card appeared can work any of its buttons" {
  set_time_limit(300s)
  press = each(Press.all)
  (before, card) = each((Screen.show_climbing, Screen.briefing), (Screen.just_woken, Screen.loss))
  tab = open_game()
  card.reach(tab)
  for box in tab.bounding_boxes(css("{card.sign} button")) {
    before.reach(tab)
    press.begin(tab, css("#scene"), middle_of(box))
    wait(400ms)
    expect tab.count(css(card.sign)) == 1
    press.end(tab)
    wait(400ms)
    expect tab.count(css(card.sign)) == 1
  }
}

test "Space goes on to the next night after a click on the picture, on Sound or through the help" {
  set_time_limit(300s)
  tab = open_game()
  steal_spoon(tab, 1400ms)
  tab.click(each(css("#scene"), "Sound", "How to play"))
  if tab.is_visible("Got it") { tab.click("Got it") }
  tab.press("space")
  expect briefing(tab) == "Night 2 The Golden Egg" and progress(tab) == "0 of 24"
}

test "Space on Try again, when Tab has reached it, plays the same night" {
  set_time_limit(120s)
  tab = open_game()
  steal_spoon(tab, 1400ms)
  tab.press("tab")
  expect tab.is_focused("Try again")
  tab.press("space")
  expect briefing(tab) == "Night 1 The Silver Spoon"
}

// Whatever a pointer can do while a card shows, short of beginning a night.
type Fidget = click(Text) | tap(Text) | right_click(Text) | slide_off_step | help(Text)

fn fidgets() -> List<Fidget> {
  parts = ["#scene", "h1", ".outcome h2", "#step", "#trace", "[aria-label=Sound]"]
  parts.map(part => Fidget.click(part))
    + parts.map(part => Fidget.tap(part))
    + [:right_click("#scene"), :right_click("#step"), :slide_off_step]
    + [:help("escape"), :help("space"), :help("enter")]
}

fn Fidget.perform(self, tab: BrowserTab) {
  match self {
    :click(part) => tab.click(css(part))
    :tap(part) => tab.tap(css(part))
    :right_click(part) => tab.right_click(css(part))
    :slide_off_step => slide_off(tab, css("#step"))
    :help(closing_key) => {
      tab.click("How to play")
      tab.press(closing_key)
    }
  }
}

test "whatever the pointer has done, a fresh key works the first button and a held one doesn't" {
  set_time_limit(300s)
  key = each("space", "enter")
  tab = open_game(frame_rate: 1)
  tab.click("Night 3")
  for fidget in fidgets() {
    // A key that's down already can't close the help.
    is_held = fidget != :help(key)
    stamp(tab)
    if is_held { tab.key_down(key) }
    wait(3s)
    fidget.perform(tab)
    if is_held {
      tab.key_repeat(key)
      tab.key_up(key)
    }

    expect (fidget, tab.count(css(".outcome"))) == (fidget, 1)

    // The fresh key is held for a moment too, which mustn't go on to take a step.
    tab.key_down(key)
    tab.key_repeat(key)
    tab.key_up(key)
    expect (fidget, briefing(tab), progress(tab)) == (fidget, "Night 3 The Fat Purse", "0 of 28")
  }
}

test "after Show me, a fresh key plays the same night wherever the focus has been" {
  set_time_limit(300s)
  tab = open_game(frame_rate: 1)
  for fidget in [Fidget.click("h1"), :click("[aria-label=Sound]"), :help("escape")] {
    Screen.end_of_show.reach(tab)
    fidget.perform(tab)
    expect tab.is_visible("Let me try")
    tab.press("enter")
    expect (fidget, briefing(tab)) == (fidget, "Night 1 The Silver Spoon")
  }
}

test "while the outcome shows, each button that Tab reaches keeps its own keys" {
  set_time_limit(300s)
  key = each("space", "enter")
  tab = open_game(frame_rate: 1)

  // From Try again: how many times to press Tab, or Shift and Tab, and what then shows.
  for (tabs, shown) in [
    (1, css("#advice em")),
    (2, css(".outcome")),
    (-1, css(".help")),
    (-2, css(".game:has(.outcome) [aria-label=Sound][aria-pressed=false]")),
    (-4, css(".briefing h2", text: "The Hoard")),
    (-5, css(".briefing h2", text: "Night 5 The Bottled Moon")),
  ] {
    Screen.loss.reach(tab)
    for _ in 0..tabs.abs() {
      tab.press(if tabs > 0 { "tab" } else { "shift+tab" })
    }

    tab.press(key)
    expect (shown, tab.count(shown)) == (shown, 1)
    tab.press("escape")
  }
}

test "a key that's still held from a step doesn't close the help" {
  set_time_limit(120s)
  key = each("space", "enter")
  tab = open_game()
  stamp(tab)
  tab.key_down(key)
  wait(3s)
  tab.click("How to play")
  tab.key_repeat(key)
  tab.key_up(key)
  expect tab.is_visible("Got it")
}

test "a one-star escape shows one solid star and two outlines, and an unplayed night three outlines" {
  set_time_limit(120s)
  tab = open_game(frame_rate: 1)
  press_steadily(tab, 20, 1830ms)
  wait(3830ms)
  expect outcome(tab)[1] == "There and back in 34.77 s, and his stirring peaked at 87%."
  expect tab.texts(css(".goals b")) == ["★", "☆", "☆"]
  expect night_stars(tab) == ["★☆☆", "☆☆☆", "☆☆☆", "☆☆☆", "☆☆☆"]
}
