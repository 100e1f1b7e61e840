// Whole nights on the page, from the first step to the card.
import test_tabs { css, wait }
import ./playing {
  Twins, briefing, climb_to_card, night_stars, open_game, outcome, press_steadily, progress, stamp,
  steal_spoon,
}

with test_tabs

test "steps half a wobble apart get the spoon, and Space goes on to the next night" {
  set_time_limit(120s)
  tab = open_game()
  steal_spoon(tab, 1400ms)

  // The pairs take 5.88 s, and the nine rests 12.6 s.
  expect outcome(tab)
    == ["The Silver Spoon is yours", "There and back in 18.48 s, and his stirring peaked at 8%."]
  expect tab.texts(css(".goals .met span")) == ["Get away", "Keep him to 40%", "Within 19 s"]
  tab.press("space")
  expect tab.texts(css(".briefing h2")) == ["Night 2 The Golden Egg"] and progress(tab) == "0 of 24"
  tab.press("space")
  expect progress(tab) == "1 of 24" and tab.count(css(".overlay-card")) == 0
}

test "the last night's card has no next night, so Space plays it again" {
  set_time_limit(180s)
  var twins = Twins(:moon, frame_rate: 1)
  tab = twins.tab
  tab.resize(1200, 760)
  twins.play_to(30)
  twins.pass(climb_to_card)
  expect outcome(tab)
    == ["The Bottled Moon is yours", "There and back in 26.66 s, and his stirring peaked at 18%."]
  expect tab.texts(css(".goals b")) == ["★", "★", "★"]
  expect tab.texts(css(".outcome button")) == ["Try again"]
  tab.press("space")
  expect briefing(tab) == "Night 5 The Bottled Moon" and progress(tab) == "0 of 30"
}

test "a one-star escape shows one solid star and two outlines, and an unplayed night three outlines" {
  set_time_limit(120s)
  tab = open_game(frame_rate: 1)
  press_steadily(tab, 20, 1830ms)
  wait(3830ms)
  expect outcome(tab)[1] == "There and back in 34.77 s, and his stirring peaked at 87%."
  expect tab.texts(css(".goals b")) == ["★", "☆", "☆"]
  expect night_stars(tab) == ["★☆☆", "☆☆☆", "☆☆☆", "☆☆☆", "☆☆☆"]
}

test "stamping wakes him, and presses that come just after that do nothing" {
  set_time_limit(120s)
  tab = open_game()
  stamp(tab)
  wait(1200ms)
  expect tab.is_visible("Fee, fi, fo, fum!")
  stamp(tab)
  expect progress(tab) == "8 of 20"
  wait(1500ms)
  expect outcome(tab)[0] == "He's awake!" and outcome(tab)[1].starts_with("You took 8 of 20 steps.")
  expect tab.texts(css(".outcome button")) == ["Try again", "Show me"]
  tab.press("enter")
  expect progress(tab) == "0 of 20" and tab.texts(css(".gauge")) == ["Stirring 0%", "Candle 45 s"]
}

test "standing still burns the candle out" {
  set_time_limit(120s)
  tab = open_game()
  tab.press("space")
  wait(47s)
  expect outcome(tab)[0] == "The candle went out"
  expect tab.texts(css(".gauge")) == ["Stirring 0%", "Candle 0 s"]
}

test "starting over or changing night in midstep leaves nothing ringing, and Space still steps" {
  set_time_limit(120s)
  tab = open_game()
  stamp(tab)
  tab.press("r")
  expect progress(tab) == "0 of 20"
  stamp(tab)
  tab.click("Start over")
  stamp(tab)
  expect progress(tab) == "8 of 20"
  tab.press_in("Night 4", "space")
  expect progress(tab) == "0 of 30" and tab.attribute("Night 4", "aria-pressed") == some("true")
  tab.press("space")
  wait(300ms)
  expect progress(tab) == "1 of 30" and tab.name_of(css("#meter")) == "The needle is in the green"
}
