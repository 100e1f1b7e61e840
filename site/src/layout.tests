// How the page fits its window. test/fit.py tries the words in many more windows.
import test_tabs { BrowserTab, css, wait }
import ./playing { Twins, climb_to_card, open_game, outcome, small_windows, stamp }

with test_tabs

fn is_in_window(tab: BrowserTab, selector: Str, width: Int, height: Int) -> Bool {
  tab.bounding_boxes(css(selector)).all(box => {
    box.x >= 0.0
      and box.x + box.width <= F64(width)
      and box.y >= 0.0
      and box.y + box.height <= F64(height)
  })
}

test "the controls and instruments all fit a phone, either way up" {
  (width, height) = each((360, 640), (800, 370))
  tab = open_game()
  tab.resize(width, height)
  expect not tab.overflows_horizontally(css("html"))
  expect is_in_window(tab, "button, canvas, .gauge, .briefing", width, height)
  expect not tab.bounding_box("Step").overlaps(tab.bounding_box(css(".briefing")))
}

test "the meter is in view on a small phone that's lying down" {
  tab = open_game()
  tab.resize(568, 320)
  expect is_in_window(tab, "#meter", 568, 320)
}

test "the help opens at its top, even where it has to scroll" {
  tab = open_game()
  tab.resize(640, 360)
  tab.click("How to play")
  expect is_in_window(tab, ".help h2", 640, 360)
}

test "everything is in view in any small window, before a night, after it and in the help" {
  set_time_limit(300s)
  tab = open_game()
  tab.click("Night 5")
  shown = each(".briefing", ".outcome", ".help")
  if shown == ".outcome" {
    stamp(tab)
    wait(3s)
  }

  for (width, height) in small_windows {
    tab.resize(width, height)
    if shown == ".help" { tab.click("How to play") }
    parts = if shown == ".help" {
      ".help :is(h2, button)"
    } else {
      "button, canvas, .gauge, {shown}"
    }

    expect (width, height, is_in_window(tab, parts, width, height)) == (width, height, true)
    if shown == ".help" { tab.press("escape") }
  }
}

test "the six choices and all of the Hoard are in view in any small window, from start to card" {
  set_time_limit(300s)
  tab = open_game(frame_rate: 1)
  tab.store(:local, "hoard", `{"total":12340,"best":{"treasures":5,"time":116820}}`)
  var twins = Twins.hoard(tab)
  for shown in [".briefing", "#climb", ".outcome"] {
    if shown == "#climb" { twins.play_to(20) }
    if shown == ".outcome" {
      twins.climb()
      twins.pass(climb_to_card)
    }

    expect tab.count(css(shown)) == 1 and tab.count(css("nav button")) == 6
    for (width, height) in small_windows[..] + [(390, 800), (800, 370)] {
      tab.resize(width, height)
      is_in_view = is_in_window(tab, "button, canvas, .gauge, {shown}", width, height)
      expect (shown, width, height, is_in_view) == (shown, width, height, true)
      expect not tab.overflows_horizontally(css(".hoard"))
      panel = tab.bounding_box(css(".gauges"))
      for gauge in tab.bounding_boxes(css(".gauge")) {
        expect panel.y <= gauge.y and gauge.y + gauge.height <= panel.y + panel.height
      }
    }
  }
}

test "Take over fits its button in any window, and so does the card of the escape that follows" {
  set_time_limit(300s)
  var twins = Twins(:spoon, frame_rate: 1)
  tab = twins.tab
  windows = small_windows[..] + [(390, 800), (1280, 800)]
  twins.watch(18_480)
  for (width, height) in windows {
    tab.resize(width, height)
    button = tab.bounding_box("Take over")
    for words in tab.bounding_boxes(css("#step > *")) {
      fits = words.width + 4.0 <= button.width
        and button.y <= words.y
        and words.y + words.height <= button.y + button.height
      expect (width, height, fits) == (width, height, true)
    }
  }

  twins.step()
  twins.pass(climb_to_card)
  expect outcome(tab).size == 3
  for (width, height) in windows {
    tab.resize(width, height)
    expect (width, height, is_in_window(tab, ".outcome", width, height)) == (width, height, true)
  }
}

test "Take over and My turn have room on both sides, on a large phone that's lying down" {
  set_time_limit(120s)
  tab = open_game(frame_rate: 1)
  tab.click("Show me")
  for (time, label) in [(4s, "Take over"), (15s, "My turn")] {
    wait(time)
    for (width, height) in [(844, 390), (932, 430), (1280, 512)] {
      tab.resize(width, height)
      (box, words) = (tab.bounding_box(label), tab.bounding_box(css("#step strong")))
      room = min(words.x - box.x, box.x + box.width - words.x - words.width)
      expect (label, width, room >= 4.0) == (label, width, true)
    }
  }
}

test "the captions are whole in small windows, out and back, and shorter only where they must be" {
  set_time_limit(300s)
  (choice, stretch) = each(("Night 1", "night"), ("The Hoard", "trip"))
  tab = open_game()
  tab.click(choice)
  for (presses, full, short) in [
    (1, "The latest tremors, and their sum in bold", "The latest tremors"),
    (10, "Every tremor of the {stretch}, and their sum in bold", "Every tremor"),
  ] {
    stamp(tab, steps: presses)
    for (width, height, trace, meter) in [
      (320, 460, full, "Head motion"),
      (640, 280, short, "Motion at his head"),
      (568, 320, short, "Motion at his head"),
      (390, 800, full, "Motion at his head"),
    ] {
      tab.resize(width, height)
      expect (width, tab.overflows_horizontally(css("figcaption"))) == (width, false)
      expect tab.texts(css("figcaption")) == [trace, meter]
    }
  }
}

test "on a small phone that's lying down, the words are whole and the trace is the wider panel" {
  set_time_limit(120s)
  tab = open_game(frame_rate: 1)
  tab.click(each("Night 1", "The Hoard"))
  tab.click("Show me")
  for time in [4s, 8s] {
    wait(time)
    for (width, height) in [(480, 320), (500, 400)] {
      tab.resize(width, height)
      expect (width, tab.overflows_horizontally(css("figcaption, .gauge p"))) == (width, false)
      expect tab.bounding_box(css(".trace")).width >= tab.bounding_box(css(".meter")).width
    }
  }
}
