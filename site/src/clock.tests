// How the game keeps time: between frames, through a stall, and while it's hidden or the help is
// open.
import random
import test_tabs { BrowserTab, css, open_tab, wait }
import ./playing {
  Twins, advice, briefing, climb_to_card, gauges, night_stars, open_game, outcome, progress, stamp,
}
import ./screens { Screen }

with test_tabs

// A screen so slow that its next frame never comes, which leaves the presses to keep time.
type NoFrames {}

NoFrames is Frames {
  fn next(self) -> Frames.next { :timed_out }
}

test "a press between two frames is timed by its own time stamp" with Frames = NoFrames {} {
  set_time_limit(120s)

  // The last press comes 990 ms or 1000 ms after the first, and the candle shows whole seconds.
  (last_gap, reading) = each((190ms, "Candle 45 s"), (200ms, "Candle 44 s"))
  tab = open_game()
  wait(100ms)
  tab.tap(css(".prompt"))
  wait(200ms)
  tab.press("space")
  wait(200ms)
  tab.click("Step")
  wait(200ms)
  tab.tap(css("#scene"))
  wait(200ms)
  tab.press_in("Step", "enter")
  wait(last_gap)
  tab.press("space")

  // Nothing else is running the clock, or this wait would show on the candle.
  wait(100ms)
  expect progress(tab) == "6 of 20" and tab.texts(css(".gauge"))[1] == reading
}

test "a press takes over where Show me has got to by then, though no frame has come"
    with Frames = NoFrames {} {
  set_time_limit(120s)

  // Show me's second step is due 750 ms after its first.
  (gap, steps) = each((750ms, "2 of 20"), (760ms, "3 of 20"))
  tab = open_game()
  tab.click("Show me")
  wait(gap)
  expect progress(tab) == "0 of 20"
  tab.press("space")
  expect progress(tab) == steps and tab.texts(css("#step strong")) == ["Step"]
}

test "a gap of over two seconds with no frame counts as no time" with Frames = NoFrames {} {
  set_time_limit(120s)
  (gap, reading) = each((1990ms, "Candle 44 s"), (2010ms, "Candle 45 s"))
  tab = open_game()
  tab.press("space")
  wait(gap)
  tab.press("space")
  expect progress(tab) == "2 of 20" and tab.texts(css(".gauge"))[1] == reading
}

test "a screen that stalls between two steps doesn't spoil their timing" {
  set_time_limit(120s)
  tab = open_game(frame_rate: 1)
  tab.press("space")
  wait(750ms)
  tab.press("space")
  tab.set_frame_rate(5)
  wait(3s)
  expect tab.texts(css(".gauge")) == ["Stirring 0%", "Candle 42 s"]
}

test "no time passes in a hidden tab, however often it's hidden" {
  set_time_limit(120s)
  tab = open_game()
  tab.press("space")
  for _ in 0..8 {
    tab.hide()
    wait(1s)
    tab.show()
    wait(100ms)
  }

  expect tab.texts(css(".gauge"))[1] == "Candle 45 s"
}

test "the candle waits for the first step, and for a tab that's hidden" {
  tab = open_tab("/")
  tab.set_frame_rate(10)
  wait(3s)
  tab.press("space")
  wait(2300ms)
  expect gauges(tab)[1] == "Candle 43 s"
  tab.hide()
  wait(2m)
  tab.show()
  wait(200ms)
  expect gauges(tab)[1] == "Candle 43 s"
}

test "the help stops the clock and the keys, and play goes on when it's closed" {
  set_time_limit(120s)
  tab = open_game()
  stamp(tab)
  tab.click("How to play")
  tab.press("r")
  wait(3s)
  if each(true, false) { tab.click("Got it") } else { tab.press("escape") }
  expect tab.texts(css(".gauge")) == ["Stirring 0%", "Candle 45 s"]
  tab.press("space")
  expect progress(tab) == "9 of 20"
  wait(1200ms)
  expect tab.is_visible("Fee, fi, fo, fum!")
}

test "the candle and C wait while the help is open" {
  set_time_limit(120s)
  tab = open_game()
  Screen.rope.reach(tab)
  tab.click("How to play")
  tab.press("c")
  wait(3s)
  tab.press("escape")
  expect tab.is_visible("Climb") and gauges(tab)[1] == "Candle 45 s"
}

test "the climb waits for the help, and its stars come only once she's away" {
  set_time_limit(180s)
  var twins = Twins(:spoon, frame_rate: 1)
  tab = twins.tab
  tab.resize(1200, 760)
  twins.play_to(20)
  tab.click("How to play")
  wait(5s)
  expect advice(tab) == "Up the rope! Hold your breath…" and night_stars(tab)[0] == "☆☆☆"
  tab.press("escape")
  twins.pass(climb_to_card)
  expect outcome(tab)[1].starts_with("There and back in 18.48 s")
  expect tab.texts(css(".goals b")) == ["★", "★", "★"]
  tab.press("space")
  expect briefing(tab) == "Night 2 The Golden Egg"
}

// Lets a while go by that shouldn't count, or none at all.
fn look_away(tab: BrowserTab, edit rng: random.Rng) {
  time = Duration.from_ms(10 * (1 + rng.below(300)))
  match rng.below(3) {
    0 => {
      tab.hide()
      wait(time)
      tab.show()
    }
    1 => {
      tab.click("How to play")
      wait(time)
      tab.press("escape")
    }
    else => {}
  }
}

test "a night goes by exactly the time that it's in view, however few frames there are" {
  set_time_limit(300s)
  var rng = random.new(each(0..3)), twins = Twins(:spoon)
  for _ in 0..20 {
    twins.tab.set_frame_rate(1 + rng.below(5))
    twins.step_in_time(1400)
    twins.pass(10 * rng.below(36))
    look_away(twins.tab, edit rng)
  }

  twins.pass(4500)
  expect outcome(twins.tab)
    == ["The Silver Spoon is yours", "There and back in 18.48 s, and his stirring peaked at 8%."]
}
