// The second half of a double click on a button of a card or of the help.
import test_tabs { BrowserTab, css, open_blank_tab, wait }
import ./playing { briefing, button, gauges, open_game, outcome, progress, steal_spoon }
import ./pointing { Place, Press, middle, pointers }
import ./screens { Screen }

with test_tabs

// Clicks Show me, and gives the place.
fn click_show_me(tab: BrowserTab) -> Place {
  tab.resize(1200, 760)
  place = middle(tab, "Show me")
  Press.mouse.click(tab, place)
  place
}

test "a double click on Show me shows the whole night" {
  set_time_limit(120s)
  tab = open_game(frame_rate: 1)
  place = click_show_me(tab)
  wait(100ms)
  Press.mouse.click(tab, place)
  wait(3900ms)
  expect button(tab) == "Take over: 4 of 20"
  wait(19s)
  expect outcome(tab)[0] == "That's how it's done"
}

test "a later click takes over from Show me, and so does a key at once" {
  set_time_limit(120s)
  tab = open_game()
  place = click_show_me(tab)
  if each(true, false) {
    wait(600ms)
    Press.mouse.click(tab, place)
  } else {
    wait(100ms)
    tab.press("space")
  }

  wait(3s)
  expect button(tab) == "Step: 2 of 20"
}

test "a double tap on Next night leaves the briefing, and one on the picture is two steps" {
  set_time_limit(120s)
  tab = open_blank_tab()
  tab.add_touch_screen()
  tab.resize(390, 800)
  tab.visit("/")
  tab.set_frame_rate(5)
  steal_spoon(tab, 1400ms)
  place = middle(tab, "Next night")
  Press.finger.click(tab, place)
  wait(150ms)
  Press.finger.click(tab, place)
  wait(3s)
  expect briefing(tab) == "Night 2 The Golden Egg" and progress(tab) == "0 of 24"
  expect gauges(tab)[1] == "Candle 45 s"
  Press.finger.click(tab, place)
  wait(150ms)
  Press.finger.click(tab, place)
  expect progress(tab) == "2 of 24"
}

test "on any card and in the help, a double click on any button does what one click does" {
  set_time_limit(300s)
  card = each(Screen.briefing, Screen.loss, Screen.win, Screen.end_of_show, Screen.help)
  (pointer, width, height) = each((Press.mouse, 900, 600), (Press.finger, 480, 320))
  tab = open_game(frame_rate: 1)
  tab.resize(width, height)
  card.reach(tab)
  buttons = if card == :help { ".help button" } else { ".overlay-card button" }
  labels = tab.texts(css(buttons))
  expect not labels.is_empty()
  tab.press("escape")
  for label in labels {
    var results: List<Text> = []
    for clicks in [1, 2] {
      card.reach(tab)
      place = middle(tab, label)
      for click in 0..2 {
        if click < clicks { pointer.click(tab, place) }
        wait(200ms)
      }

      // This shows that the keys are where they should be too.
      tab.press("space")
      results.push(tab.screen())
    }

    expect (label, results[1]) == (label, results[0])
  }
}

test "a click is held back only within 0.5 s and 30 pixels of the one that worked the button" {
  set_time_limit(180s)
  pointer = each(pointers)
  tab = open_game()
  tab.resize(900, 600)
  for (delay, across, down, counts) in [
    (500ms, 0.0, 0.0, false),
    (510ms, 0.0, 0.0, true),
    (100ms, -30.0, 0.0, false),
    (100ms, -31.0, 0.0, true),
    (100ms, 18.0, 24.0, false),
    (100ms, 22.0, 22.0, true),
    (100ms, 0.0, -31.0, true),
  ] {
    Screen.briefing.reach(tab)
    place = middle(tab, "Show me")

    // The time runs from when the button worked, which is as the pointer lifts.
    pointer.click(tab, place, held_for: 200ms)
    wait(delay)
    pointer.click(tab, Place { x: place.x + across, y: place.y + down })
    expect (delay, across, down, button(tab) == "Step: 2 of 20") == (delay, across, down, counts)
  }
}

test "a click that's held back doesn't hold back the next, and a key holds back none" {
  set_time_limit(120s)
  tab = open_game()
  place = click_show_me(tab)
  for _ in 0..2 {
    wait(300ms)
    Press.mouse.click(tab, place)
  }

  expect button(tab) == "Step: 2 of 20"
  tab.press("r")
  tab.press_in("Show me", "enter")
  wait(100ms)
  Press.mouse.click(tab, place)
  expect button(tab) == "Step: 2 of 20"
}

test "a second click works no button that has come under it, however long it's held" {
  set_time_limit(120s)
  pointer = each(pointers)
  tab = open_game()
  place = middle(tab, "Show me")
  pointer.click(tab, place)
  tab.press("r")
  wait(400ms)
  pointer.click(tab, place, held_for: 200ms)
  expect briefing(tab) == "Night 1 The Silver Spoon" and button(tab) == "Step: 0 of 20"
  tab.press_in("Show me", "enter")
  expect button(tab) == "Take over: 0 of 20"
}

test "a click that was held back has no bearing on a later one in the help" {
  set_time_limit(120s)
  tab = open_game()
  place = click_show_me(tab)
  Press.mouse.click(tab, place)
  tab.press_in("How to play", "enter")
  wait(1s)
  tab.click("Got it")
  expect tab.count(css(".help")) == 0
}
