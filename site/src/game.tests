import random
import test_tabs { BrowserTab, css, wait }
import ./clock { Frames }
import ./playing {
  Twins, advice, briefing, climb_to_card, night_stars, open_game, open_with, outcome,
  press_steadily, progress, stamp, steal_spoon,
}

with test_tabs

test "a slow escape earns two stars, which are still there after a reload" {
  set_time_limit(120s)
  tab = open_game()
  steal_spoon(tab, 1500ms)
  expect tab.texts(css(".goals .met span")) == ["Get away", "Keep him to 40%"]
  tab.reload()
  expect tab.attribute("Night 1", "title") == some("The Silver Spoon, 2 of 3 stars")
  expect tab.texts(css(".night .unearned")) == ["☆", "☆☆☆", "☆☆☆", "☆☆☆", "☆☆☆"]
  expect tab.texts(css(".briefing h2")) == ["Night 2 The Golden Egg"]
}

test "a later night's stars are saved under that night, and a loud escape misses one" {
  set_time_limit(180s)
  var twins = Twins(:egg)

  // Rests this short stir him to 41%, which is just too much.
  for _ in 0..24 { twins.step_in_time(250) }
  twins.pass(3700)
  tab = twins.tab
  expect outcome(tab)
    == ["The Golden Egg is yours", "There and back in 8.99 s, and his stirring peaked at 41%."]
  expect tab.texts(css(".goals .met span")) == ["Get away", "Within 20 s"]
  tab.reload()
  expect tab.texts(css(".night .unearned")) == ["☆☆☆", "☆", "☆☆☆", "☆☆☆", "☆☆☆"]
  expect tab.texts(css(".briefing h2")) == ["Night 1 The Silver Spoon"]
}

test "stars that another tab earns during a heist are kept, even if they're better" {
  set_time_limit(120s)
  tab = open_game()
  tab.store(:local, "stars", `{"best":{"spoon":3,"harp":1}}`, is_heard: false)
  steal_spoon(tab, 1500ms)
  tab.reload()
  expect tab.attribute("Night 1", "title") == some("The Silver Spoon, 3 of 3 stars")
  expect tab.attribute("Night 4", "title") == some("The Singing Harp, 1 of 3 stars")
}

test "a record that can't be read counts as no stars" {
  tab = open_with("stars", each("nonsense", `{"best":{"spoon":7}}`))
  expect tab.attribute("Night 1", "title") == some("The Silver Spoon, 0 of 3 stars")
  expect tab.texts(css(".briefing h2")) == ["Night 1 The Silver Spoon"]
}

test "someone who has won every night starts at the first, with all their stars" {
  tab = open_with("stars", `{"best":{"spoon":3,"egg":1,"purse":2,"harp":1,"moon":2}}`)
  expect tab.texts(css(".briefing h2")) == ["Night 1 The Silver Spoon"]
  expect tab.attribute("Night 5", "title") == some("The Bottled Moon, 2 of 3 stars")
}

test "Show me plays the night through, and earns no stars" {
  set_time_limit(120s)
  tab = open_game()
  tab.click("Show me")
  wait(23s)
  expect progress(tab) == "20 of 20" and outcome(tab)[0] == "That's how it's done"
  expect tab.has_text(css("#advice"), "She's away")
  tab.click("Let me try")
  expect progress(tab) == "0 of 20"
  expect tab.attribute("Night 1", "title") == some("The Silver Spoon, 0 of 3 stars")
}

test "a press during the show's climb starts the night afresh, with none of the show's steps" {
  set_time_limit(120s)
  tab = open_game()
  tab.click("Show me")
  wait(19s)
  expect progress(tab) == "20 of 20" and tab.texts(css("#step strong")) == ["My turn"]
  expect tab.has_text(css("#advice"), "Up the rope!")
  if each(true, false) { tab.click("My turn") } else { tab.press("space") }
  wait(2s)
  expect progress(tab) == "0 of 20" and tab.count(css(".briefing")) == 1
  tab.press("space")
  wait(1s)
  expect progress(tab) == "1 of 20"
}

test "turning the sound off takes no step, leaves Space stepping, and is remembered" {
  tab = open_game()
  expect tab.attribute("Sound", "aria-pressed") == some("true")
  tab.click("Sound")
  tab.press("space")
  expect progress(tab) == "1 of 20"
  tab.reload()
  expect tab.attribute("Sound", "aria-pressed") == some("false")
}

// A screen so slow that its next frame never comes, which leaves the presses to keep time.
type NoFrames {}

NoFrames is Frames {
  fn next(self) -> Frames.next { :timed_out }
}

test "a press between two frames is timed by its own time stamp" with Frames = NoFrames {} {
  set_time_limit(120s)

  // The last press comes 990 ms or 1000 ms after the first, and the candle shows whole seconds.
  (last_gap, reading) = each((190ms, "Candle 45 s"), (200ms, "Candle 44 s"))
  tab = open_game()
  wait(100ms)
  tab.tap(css(".prompt"))
  wait(200ms)
  tab.press("space")
  wait(200ms)
  tab.click("Step")
  wait(200ms)
  tab.tap(css("#scene"))
  wait(200ms)
  tab.press_in("Step", "enter")
  wait(last_gap)
  tab.press("space")

  // Nothing else is running the clock, or this wait would show on the candle.
  wait(100ms)
  expect progress(tab) == "6 of 20" and tab.texts(css(".gauge"))[1] == reading
}

test "a press takes over where Show me has got to by then, though no frame has come"
    with Frames = NoFrames {} {
  set_time_limit(120s)

  // Show me's second step is due 750 ms after its first.
  (gap, steps) = each((750ms, "2 of 20"), (760ms, "3 of 20"))
  tab = open_game()
  tab.click("Show me")
  wait(gap)
  expect progress(tab) == "0 of 20"
  tab.press("space")
  expect progress(tab) == steps and tab.texts(css("#step strong")) == ["Step"]
}

test "a screen that stalls between two steps doesn't spoil their timing" {
  set_time_limit(120s)
  tab = open_game(frame_rate: 1)
  tab.press("space")
  wait(750ms)
  tab.press("space")
  tab.set_frame_rate(5)
  wait(3s)
  expect tab.texts(css(".gauge")) == ["Stirring 0%", "Candle 42 s"]
}

test "no time passes in a hidden tab, however often it's hidden" {
  set_time_limit(120s)
  tab = open_game()
  tab.press("space")
  for _ in 0..8 {
    tab.hide()
    wait(1s)
    tab.show()
    wait(100ms)
  }

  expect tab.texts(css(".gauge"))[1] == "Candle 45 s"
}

// Lets a while go by that shouldn't count, or none at all.
fn look_away(tab: BrowserTab, edit rng: random.Rng) {
  time = Duration.from_ms(10 * (1 + rng.below(300)))
  match rng.below(3) {
    0 => {
      tab.hide()
      wait(time)
      tab.show()
    }
    1 => {
      tab.click("How to play")
      wait(time)
      tab.press("escape")
    }
    else => {}
  }
}

test "a night goes by exactly the time that it's in view, however few frames there are" {
  set_time_limit(300s)
  var rng = random.new(each(0..3)), twins = Twins(:spoon)
  for _ in 0..20 {
    twins.tab.set_frame_rate(1 + rng.below(5))
    twins.step_in_time(1400)
    twins.pass(10 * rng.below(36))
    look_away(twins.tab, edit rng)
  }

  twins.pass(4500)
  expect outcome(twins.tab)
    == ["The Silver Spoon is yours", "There and back in 18.48 s, and his stirring peaked at 8%."]
}

test "a gap of over two seconds with no frame counts as no time" with Frames = NoFrames {} {
  set_time_limit(120s)
  (gap, reading) = each((1990ms, "Candle 44 s"), (2010ms, "Candle 45 s"))
  tab = open_game()
  tab.press("space")
  wait(gap)
  tab.press("space")
  expect progress(tab) == "2 of 20" and tab.texts(css(".gauge"))[1] == reading
}

test "the last night's card has no next night, so Space plays it again" {
  set_time_limit(180s)
  var twins = Twins(:moon, frame_rate: 1)
  tab = twins.tab
  tab.resize(1200, 760)
  twins.play_to(30)
  twins.pass(climb_to_card)
  expect outcome(tab)
    == ["The Bottled Moon is yours", "There and back in 26.66 s, and his stirring peaked at 18%."]
  expect tab.texts(css(".goals b")) == ["★", "★", "★"]
  expect tab.texts(css(".outcome button")) == ["Try again"]
  tab.press("space")
  expect briefing(tab) == "Night 5 The Bottled Moon" and progress(tab) == "0 of 30"
}

test "a worse escape shows its own stars, and leaves the night's best as it was" {
  set_time_limit(180s)
  tab = open_game(frame_rate: 1)
  tab.resize(1200, 760)
  steal_spoon(tab, 1400ms)
  tab.click("Try again")
  press_steadily(tab, 20, 1830ms)
  wait(3830ms)
  expect tab.texts(css(".goals b")) == ["★", "☆", "☆"] and night_stars(tab)[0] == "★★★"
  tab.reload()
  expect night_stars(tab)[0] == "★★★" and briefing(tab) == "Night 2 The Golden Egg"
}

test "the climb waits for the help, and its stars come only once she's away" {
  set_time_limit(180s)
  var twins = Twins(:spoon, frame_rate: 1)
  tab = twins.tab
  tab.resize(1200, 760)
  twins.play_to(20)
  tab.click("How to play")
  wait(5s)
  expect advice(tab) == "Up the rope! Hold your breath…" and night_stars(tab)[0] == "☆☆☆"
  tab.press("escape")
  twins.pass(climb_to_card)
  expect outcome(tab)[1].starts_with("There and back in 18.48 s")
  expect tab.texts(css(".goals b")) == ["★", "★", "★"]
  tab.press("space")
  expect briefing(tab) == "Night 2 The Golden Egg"
}

test "Show me on the card of a loss plays that night, and earns no stars" {
  set_time_limit(180s)
  tab = open_game(frame_rate: 1)
  tab.resize(1200, 760)
  tab.click("Night 3")
  stamp(tab)
  wait(3s)
  expect outcome(tab)[0] == "He's awake!" and outcome(tab)[1].starts_with("You took 8 of 28 steps.")
  tab.click("Show me")
  wait(29s)
  expect progress(tab) == "28 of 28" and outcome(tab)[0] == "That's how it's done"
  tab.press("enter")
  expect briefing(tab) == "Night 3 The Fat Purse" and progress(tab) == "0 of 28"
  expect night_stars(tab) == ["☆☆☆", "☆☆☆", "☆☆☆", "☆☆☆", "☆☆☆"]
}

test "choosing another night stops Show me, and that night is the player's own" {
  set_time_limit(180s)
  tab = open_game(frame_rate: 1)
  tab.resize(1200, 760)
  tab.click("Show me")
  wait(4s)
  tab.click("Night 2")
  wait(3s)
  expect briefing(tab) == "Night 2 The Golden Egg" and progress(tab) == "0 of 24"
  var twins = Twins { tab, heist: Heist(:night(:egg)) }
  twins.play_to(24)
  twins.pass(climb_to_card)
  expect outcome(tab)[1] == "There and back in 19.34 s, and his stirring peaked at 12%."
  tab.reload()
  expect night_stars(tab)[..2] == ["☆☆☆", "★★★"] and briefing(tab) == "Night 1 The Silver Spoon"
}
