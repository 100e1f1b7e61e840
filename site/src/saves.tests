// What the browser keeps: gold, stars and whether the sound is on.
import test_tabs { BrowserTab, css, open_tab, wait }
import ./playing {
  Twins, briefing, climb_to_card, night_stars, open_game, open_with, outcome, press_steadily,
  progress, steal_spoon, wait_out_climb,
}

with test_tabs

const nothing_won = "No best haul yet. Total: 0 gold."

// What the briefing says has been won.
fn winnings_after_reload(tab: BrowserTab) -> Text {
  tab.reload()
  tab.click("The Hoard")
  tab.texts(css(".winnings")).join("")
}

test "each escape adds its gold, and only more treasures or less time make a new best" {
  set_time_limit(600s)
  tab = open_game(frame_rate: 1)
  _ = Twins.hoard(tab, steps: 20)
  wait(1s)
  tab.press("c")
  wait_out_climb()
  expect outcome(tab) == [
    "Away with 1 treasure",
    "10 gold in 18.48 s, and his stirring peaked at 6%.",
    "A new best! Your total is now 10 gold.",
  ]
  expect tab.texts(css(".outcome button")) == ["Try again"] and tab.count(css(".goals")) == 0
  expect tab.texts(css(".hoard small")) == ["1 of 5"]
  tab.press("space")
  expect tab.texts(css(".briefing :is(h2, .winnings)"))
    == ["The Hoard", "Best: 1 treasure in 18.48 s. Total: 10 gold."]

  for (rest, summary, receipt) in [
    (1400, "39.22 s, and his stirring peaked at 11%", "A new best! Your total is now 40 gold."),
    (1400, "39.22 s, and his stirring peaked at 11%", "Your total is now 70 gold."),
    (1000, "31.62 s, and his stirring peaked at 17%", "A new best! Your total is now 100 gold."),
  ] {
    var twins = Twins.hoard(tab, steps: 21, rest: rest)
    expect progress(tab) == "1 of 24"
    twins.play_to(44, rest: rest)
    tab.tap("Climb")
    wait_out_climb()
    expect outcome(tab) == ["Away with 2 treasures", "30 gold in {summary}.", receipt]
  }

  expect winnings_after_reload(tab) == "Best: 2 treasures in 31.62 s. Total: 100 gold."
  expect tab.texts(css(".hoard small")) == ["2 of 5"]
  expect tab.texts(css(".night .unearned")) == ["☆☆☆", "☆☆☆", "☆☆☆", "☆☆☆", "☆☆☆"]
}

test "a thief who waits out the candle at the rope keeps her gold, and keeps it only once" {
  set_time_limit(300s)
  tab = Twins.hoard(open_game(frame_rate: 1), steps: 20).tab
  wait(Duration.from_ms(35_060 + climb_to_card))
  expect outcome(tab)[1] == "10 gold in 18.48 s, and his stirring peaked at 6%."
  tab.press("c")
  tab.click(css("#scene"))
  wait(5s)
  expect winnings_after_reload(tab) == "Best: 1 treasure in 18.48 s. Total: 10 gold."
}

test "if he wakes or the candle ends the night, she drops her gold" {
  set_time_limit(300s)
  (pause, headline) = each((0, "He's awake!"), (750, "The candle went out"))
  var twins = Twins.hoard(open_game(frame_rate: 1), steps: 19)
  twins.pass(pause)
  twins.step()
  if pause > 0 {
    twins.pass(53_480 - twins.heist.time)
    twins.step()
  }

  wait(6s)
  tab = twins.tab
  expect outcome(tab).size == 2 and outcome(tab)[0] == headline
  expect outcome(tab)[1].starts_with("She dropped 10 gold.")
  expect tab.texts(css(".outcome button")) == ["Try again", "Show me"]
  expect winnings_after_reload(tab) == nothing_won
}

test "starting over or leaving during the climb adds nothing" {
  set_time_limit(300s)
  tab = Twins.hoard(open_game(frame_rate: 1), steps: 20).tab
  tab.press("c")
  wait(1s)
  match each(0..3) {
    0 => tab.press("r")
    1 => tab.click("Night 2")
    else => tab.reload()
  }

  wait_out_climb()
  expect winnings_after_reload(tab) == nothing_won
}

test "two tabs that are played at once both add their gold, and a tie is no new best" {
  set_time_limit(300s)
  var first = Twins.hoard(open_game(frame_rate: 1))
  var second = Twins.hoard(open_game(frame_rate: 1))
  first.play_to(1)
  second.play_to(1)
  for _ in 1..20 {
    first.step_in_time(1000)
    second.step()
  }

  first.climb()
  wait(100ms)
  second.climb()
  wait_out_climb()
  expect outcome(first.tab)[2] == "A new best! Your total is now 10 gold."
  expect outcome(second.tab)[2] == "Your total is now 20 gold."
  expect winnings_after_reload(first.tab) == "Best: 1 treasure in 14.88 s. Total: 20 gold."
}

test "gold and a better haul that another tab saved unheard are kept" {
  set_time_limit(300s)
  tab = Twins.hoard(open_game(frame_rate: 1), steps: 20).tab
  tab.store(:local, "hoard", `{"total":60,"best":{"treasures":3,"time":70000}}`, is_heard: false)
  tab.press("c")
  wait_out_climb()
  expect outcome(tab)[2] == "Your total is now 70 gold."
  expect winnings_after_reload(tab) == "Best: 3 treasures in 70.00 s. Total: 70 gold."
}

test "winnings that can't be read count as none" {
  tab = open_tab("/")
  tab.store(
    :local,
    "hoard",
    each("nonsense", `{"total":-5}`, `{"total":5,"best":{"treasures":6,"time":1}}`),
  )
  expect winnings_after_reload(tab) == nothing_won
}

test "stars from before the Hoard still open, and its Show me makes two trips and saves nothing" {
  set_time_limit(300s)
  stars = `{"best":{"spoon":3}}`
  tab = open_with("stars", stars, frame_rate: 1)
  expect tab.attribute("Night 1", "title") == some("The Silver Spoon, 3 of 3 stars")
  tab.click("The Hoard")
  expect tab.texts(css(".winnings, .hoard small")) == ["0 of 5", nothing_won]

  // The choice at the rope isn't the player's to make.
  tab.click("Show me")
  wait(19s)
  tab.press("c")
  expect progress(tab) == "20 of 20" and tab.count(css("#climb")) == 0
  wait(21s)
  expect progress(tab) == "24 of 24" and tab.has_text(css("#advice"), "Up the rope!")
  wait_out_climb()
  expect outcome(tab)[0] == "That's how it's done" and tab.has_text(css("#advice"), "She's away")
  tab.click("Let me try")
  expect tab.texts(css(".briefing :is(h2, .winnings)")) == ["The Hoard", nothing_won]
  expect tab.stored(:local, "hoard") is none and tab.stored(:local, "stars") == some(stars)
}

test "three trips save 60 gold and no stars, and the page still opens on the first night" {
  set_time_limit(300s)
  tab = open_game(frame_rate: 1)
  tab.resize(1200, 760)
  _ = Twins.hoard(tab, steps: 72)
  tab.press("c")
  wait_out_climb()
  expect outcome(tab) == [
    "Away with 3 treasures",
    "60 gold in 65.20 s, and his stirring peaked at 18%.",
    "A new best! Your total is now 60 gold.",
  ]
  tab.reload()
  expect tab.texts(css(".hoard small")) == ["3 of 5"]
  expect night_stars(tab) == ["☆☆☆", "☆☆☆", "☆☆☆", "☆☆☆", "☆☆☆"]
  expect briefing(tab) == "Night 1 The Silver Spoon"
}

test "a slow escape earns two stars, which are still there after a reload" {
  set_time_limit(120s)
  tab = open_game()
  steal_spoon(tab, 1500ms)
  expect tab.texts(css(".goals .met span")) == ["Get away", "Keep him to 40%"]
  tab.reload()
  expect tab.attribute("Night 1", "title") == some("The Silver Spoon, 2 of 3 stars")
  expect tab.texts(css(".night .unearned")) == ["☆", "☆☆☆", "☆☆☆", "☆☆☆", "☆☆☆"]
  expect tab.texts(css(".briefing h2")) == ["Night 2 The Golden Egg"]
}

test "a later night's stars are saved under that night, and a loud escape misses one" {
  set_time_limit(180s)
  var twins = Twins(:egg)

  // Rests this short stir him to 41%, which is just too much.
  for _ in 0..24 { twins.step_in_time(250) }
  twins.pass(3700)
  tab = twins.tab
  expect outcome(tab)
    == ["The Golden Egg is yours", "There and back in 8.99 s, and his stirring peaked at 41%."]
  expect tab.texts(css(".goals .met span")) == ["Get away", "Within 20 s"]
  tab.reload()
  expect tab.texts(css(".night .unearned")) == ["☆☆☆", "☆", "☆☆☆", "☆☆☆", "☆☆☆"]
  expect tab.texts(css(".briefing h2")) == ["Night 1 The Silver Spoon"]
}

test "a worse escape shows its own stars, and leaves the night's best as it was" {
  set_time_limit(180s)
  tab = open_game(frame_rate: 1)
  tab.resize(1200, 760)
  steal_spoon(tab, 1400ms)
  tab.click("Try again")
  press_steadily(tab, 20, 1830ms)
  wait(3830ms)
  expect tab.texts(css(".goals b")) == ["★", "☆", "☆"] and night_stars(tab)[0] == "★★★"
  tab.reload()
  expect night_stars(tab)[0] == "★★★" and briefing(tab) == "Night 2 The Golden Egg"
}

test "stars that another tab earns during a heist are kept, even if they're better" {
  set_time_limit(120s)
  tab = open_game()
  tab.store(:local, "stars", `{"best":{"spoon":3,"harp":1}}`, is_heard: false)
  steal_spoon(tab, 1500ms)
  tab.reload()
  expect tab.attribute("Night 1", "title") == some("The Silver Spoon, 3 of 3 stars")
  expect tab.attribute("Night 4", "title") == some("The Singing Harp, 1 of 3 stars")
}

test "a record that can't be read counts as no stars" {
  tab = open_with("stars", each("nonsense", `{"best":{"spoon":7}}`))
  expect tab.attribute("Night 1", "title") == some("The Silver Spoon, 0 of 3 stars")
  expect tab.texts(css(".briefing h2")) == ["Night 1 The Silver Spoon"]
}

test "someone who has won every night starts at the first, with all their stars" {
  tab = open_with("stars", `{"best":{"spoon":3,"egg":1,"purse":2,"harp":1,"moon":2}}`)
  expect tab.texts(css(".briefing h2")) == ["Night 1 The Silver Spoon"]
  expect tab.attribute("Night 5", "title") == some("The Bottled Moon, 2 of 3 stars")
}

test "turning the sound off takes no step, leaves Space stepping, and is remembered" {
  tab = open_game()
  expect tab.attribute("Sound", "aria-pressed") == some("true")
  tab.click("Sound")
  tab.press("space")
  expect progress(tab) == "1 of 20"
  tab.reload()
  expect tab.attribute("Sound", "aria-pressed") == some("false")
}
