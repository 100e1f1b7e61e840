import test_tabs { css, wait }
import ./playing {
  Twins, briefing, climb_to_card, night_stars, open_game, open_with, outcome, press_steadily,
  progress, stamp, steal_spoon,
}

with test_tabs

test "a slow escape earns two stars, which are still there after a reload" {
  set_time_limit(120s)
  tab = open_game()
  steal_spoon(tab, 1500ms)
  expect tab.texts(css(".goals .met span")) == ["Get away", "Keep him to 40%"]
  tab.reload()
  expect tab.attribute("Night 1", "title") == some("The Silver Spoon, 2 of 3 stars")
  expect tab.texts(css(".night .unearned")) == ["☆", "☆☆☆", "☆☆☆", "☆☆☆", "☆☆☆"]
  expect tab.texts(css(".briefing h2")) == ["Night 2 The Golden Egg"]
}

test "a later night's stars are saved under that night, and a loud escape misses one" {
  set_time_limit(180s)
  var twins = Twins(:egg)

  // Rests this short stir him to 41%, which is just too much.
  for _ in 0..24 { twins.step_in_time(250) }
  twins.pass(3700)
  tab = twins.tab
  expect outcome(tab)
    == ["The Golden Egg is yours", "There and back in 8.99 s, and his stirring peaked at 41%."]
  expect tab.texts(css(".goals .met span")) == ["Get away", "Within 20 s"]
  tab.reload()
  expect tab.texts(css(".night .unearned")) == ["☆☆☆", "☆", "☆☆☆", "☆☆☆", "☆☆☆"]
  expect tab.texts(css(".briefing h2")) == ["Night 1 The Silver Spoon"]
}

test "stars that another tab earns during a heist are kept, even if they're better" {
  set_time_limit(120s)
  tab = open_game()
  tab.store(:local, "stars", `{"best":{"spoon":3,"harp":1}}`, is_heard: false)
  steal_spoon(tab, 1500ms)
  tab.reload()
  expect tab.attribute("Night 1", "title") == some("The Silver Spoon, 3 of 3 stars")
  expect tab.attribute("Night 4", "title") == some("The Singing Harp, 1 of 3 stars")
}

test "a record that can't be read counts as no stars" {
  tab = open_with("stars", each("nonsense", `{"best":{"spoon":7}}`))
  expect tab.attribute("Night 1", "title") == some("The Silver Spoon, 0 of 3 stars")
  expect tab.texts(css(".briefing h2")) == ["Night 1 The Silver Spoon"]
}

test "someone who has won every night starts at the first, with all their stars" {
  tab = open_with("stars", `{"best":{"spoon":3,"egg":1,"purse":2,"harp":1,"moon":2}}`)
  expect tab.texts(css(".briefing h2")) == ["Night 1 The Silver Spoon"]
  expect tab.attribute("Night 5", "title") == some("The Bottled Moon, 2 of 3 stars")
}

test "Show me plays the night through, and earns no stars" {
  set_time_limit(120s)
  tab = open_game()
  tab.click("Show me")
  wait(23s)
  expect progress(tab) == "20 of 20" and outcome(tab)[0] == "That's how it's done"
  expect tab.has_text(css("#advice"), "She's away")
  tab.click("Let me try")
  expect progress(tab) == "0 of 20"
  expect tab.attribute("Night 1", "title") == some("The Silver Spoon, 0 of 3 stars")
}

test "a press during the show's climb starts the night afresh, with none of the show's steps" {
  set_time_limit(120s)
  tab = open_game()
  tab.click("Show me")
  wait(19s)
  expect progress(tab) == "20 of 20" and tab.texts(css("#step strong")) == ["My turn"]
  expect tab.has_text(css("#advice"), "Up the rope!")
  if each(true, false) { tab.click("My turn") } else { tab.press("space") }
  wait(2s)
  expect progress(tab) == "0 of 20" and tab.count(css(".briefing")) == 1
  tab.press("space")
  wait(1s)
  expect progress(tab) == "1 of 20"
}

test "turning the sound off takes no step, leaves Space stepping, and is remembered" {
  tab = open_game()
  expect tab.attribute("Sound", "aria-pressed") == some("true")
  tab.click("Sound")
  tab.press("space")
  expect progress(tab) == "1 of 20"
  tab.reload()
  expect tab.attribute("Sound", "aria-pressed") == some("false")
}

test "the last night's card has no next night, so Space plays it again" {
  set_time_limit(180s)
  var twins = Twins(:moon, frame_rate: 1)
  tab = twins.tab
  tab.resize(1200, 760)
  twins.play_to(30)
  twins.pass(climb_to_card)
  expect outcome(tab)
    == ["The Bottled Moon is yours", "There and back in 26.66 s, and his stirring peaked at 18%."]
  expect tab.texts(css(".goals b")) == ["★", "★", "★"]
  expect tab.texts(css(".outcome button")) == ["Try again"]
  tab.press("space")
  expect briefing(tab) == "Night 5 The Bottled Moon" and progress(tab) == "0 of 30"
}

test "a worse escape shows its own stars, and leaves the night's best as it was" {
  set_time_limit(180s)
  tab = open_game(frame_rate: 1)
  tab.resize(1200, 760)
  steal_spoon(tab, 1400ms)
  tab.click("Try again")
  press_steadily(tab, 20, 1830ms)
  wait(3830ms)
  expect tab.texts(css(".goals b")) == ["★", "☆", "☆"] and night_stars(tab)[0] == "★★★"
  tab.reload()
  expect night_stars(tab)[0] == "★★★" and briefing(tab) == "Night 2 The Golden Egg"
}

test "Show me on the card of a loss plays that night, and earns no stars" {
  set_time_limit(180s)
  tab = open_game(frame_rate: 1)
  tab.resize(1200, 760)
  tab.click("Night 3")
  stamp(tab)
  wait(3s)
  expect outcome(tab)[0] == "He's awake!" and outcome(tab)[1].starts_with("You took 8 of 28 steps.")
  tab.click("Show me")
  wait(29s)
  expect progress(tab) == "28 of 28" and outcome(tab)[0] == "That's how it's done"
  tab.press("enter")
  expect briefing(tab) == "Night 3 The Fat Purse" and progress(tab) == "0 of 28"
  expect night_stars(tab) == ["☆☆☆", "☆☆☆", "☆☆☆", "☆☆☆", "☆☆☆"]
}

test "choosing another night stops Show me, and that night is the player's own" {
  set_time_limit(180s)
  tab = open_game(frame_rate: 1)
  tab.resize(1200, 760)
  tab.click("Show me")
  wait(4s)
  tab.click("Night 2")
  wait(3s)
  expect briefing(tab) == "Night 2 The Golden Egg" and progress(tab) == "0 of 24"
  var twins = Twins { tab, heist: Heist(:night(:egg)) }
  twins.play_to(24)
  twins.pass(climb_to_card)
  expect outcome(tab)[1] == "There and back in 19.34 s, and his stirring peaked at 12%."
  tab.reload()
  expect night_stars(tab)[..2] == ["☆☆☆", "★★★"] and briefing(tab) == "Night 1 The Silver Spoon"
}
