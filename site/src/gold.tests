// What the Hoard's endings say, and what they leave in the browser.
import test_tabs { BrowserTab, css, open_tab, wait }
import ./playing {
  Twins, briefing, climb_to_card, night_stars, open_game, open_with, outcome, press_steadily,
  progress, wait_out_climb,
}

with test_tabs

const nothing_won = "No best haul yet. Total: 0 gold."

// What the briefing says has been won, after a reload.
fn winnings(tab: BrowserTab) -> Text {
  tab.reload()
  tab.click("The Hoard")
  tab.texts(css(".winnings")).join("")
}

test "each escape adds its gold, and only more treasures or less time make a new best" {
  set_time_limit(600s)
  tab = open_game(frame_rate: 1)
  _ = Twins.hoard(tab, steps: 20)
  wait(1s)
  tab.press("c")
  wait_out_climb()
  expect outcome(tab) == [
    "Away with 1 treasure",
    "10 gold in 18.48 s, and his stirring peaked at 6%.",
    "A new best! Your total is now 10 gold.",
  ]
  expect tab.texts(css(".outcome button")) == ["Try again"] and tab.count(css(".goals")) == 0
  expect tab.texts(css(".hoard small")) == ["1 of 5"]
  tab.press("space")
  expect tab.texts(css(".briefing :is(h2, .winnings)"))
    == ["The Hoard", "Best: 1 treasure in 18.48 s. Total: 10 gold."]

  for (rest, summary, receipt) in [
    (1400, "39.22 s, and his stirring peaked at 11%", "A new best! Your total is now 40 gold."),
    (1400, "39.22 s, and his stirring peaked at 11%", "Your total is now 70 gold."),
    (1000, "31.62 s, and his stirring peaked at 17%", "A new best! Your total is now 100 gold."),
  ] {
    var twins = Twins.hoard(tab, steps: 21, rest: rest)
    expect progress(tab) == "1 of 24"
    twins.play_to(44, rest: rest)
    tab.tap("Climb")
    wait_out_climb()
    expect outcome(tab) == ["Away with 2 treasures", "30 gold in {summary}.", receipt]
  }

  expect winnings(tab) == "Best: 2 treasures in 31.62 s. Total: 100 gold."
  expect tab.texts(css(".hoard small")) == ["2 of 5"]
  expect tab.texts(css(".night .unearned")) == ["☆☆☆", "☆☆☆", "☆☆☆", "☆☆☆", "☆☆☆"]
}

test "all five trips end in a climb that nobody asked for, and 150 gold" {
  set_time_limit(400s)
  tab = Twins.hoard(open_game(frame_rate: 1), steps: 132).tab
  expect progress(tab) == "30 of 30" and not tab.is_visible("Climb")
  wait_out_climb()
  expect outcome(tab) == [
    "Away with 5 treasures",
    "150 gold in 116.82 s, and his stirring peaked at 67%.",
    "A new best! Your total is now 150 gold.",
  ]
}

test "a thief who waits out the candle at the rope keeps her gold, and keeps it only once" {
  set_time_limit(300s)
  tab = Twins.hoard(open_game(frame_rate: 1), steps: 20).tab
  wait(Duration.from_ms(35_060 + climb_to_card))
  expect outcome(tab)[1] == "10 gold in 18.48 s, and his stirring peaked at 6%."
  tab.press("c")
  tab.click(css("#scene"))
  wait(5s)
  expect winnings(tab) == "Best: 1 treasure in 18.48 s. Total: 10 gold."
}

test "if he wakes or the candle ends the night, she drops her gold" {
  set_time_limit(300s)
  (pause, headline) = each((0, "He's awake!"), (750, "The candle went out"))
  var twins = Twins.hoard(open_game(frame_rate: 1), steps: 19)
  twins.pass(pause)
  twins.step()
  if pause > 0 {
    twins.pass(53_480 - twins.heist.time)
    twins.step()
  }

  wait(6s)
  tab = twins.tab
  expect outcome(tab).size == 2 and outcome(tab)[0] == headline
  expect outcome(tab)[1].starts_with("She dropped 10 gold.")
  expect tab.texts(css(".outcome button")) == ["Try again", "Show me"]
  expect winnings(tab) == nothing_won
}

test "starting over or leaving during the climb adds nothing" {
  set_time_limit(300s)
  tab = Twins.hoard(open_game(frame_rate: 1), steps: 20).tab
  tab.press("c")
  wait(1s)
  match each(0..3) {
    0 => tab.press("r")
    1 => tab.click("Night 2")
    else => tab.reload()
  }

  wait_out_climb()
  expect winnings(tab) == nothing_won
}

test "two tabs that are played at once both add their gold, and a tie is no new best" {
  set_time_limit(300s)
  var first = Twins.hoard(open_game(frame_rate: 1))
  var second = Twins.hoard(open_game(frame_rate: 1))
  first.play_to(1)
  second.play_to(1)
  for _ in 1..20 {
    first.step_in_time(1000)
    second.step()
  }

  first.climb()
  wait(100ms)
  second.climb()
  wait_out_climb()
  expect outcome(first.tab)[2] == "A new best! Your total is now 10 gold."
  expect outcome(second.tab)[2] == "Your total is now 20 gold."
  expect winnings(first.tab) == "Best: 1 treasure in 14.88 s. Total: 20 gold."
}

test "gold and a better haul that another tab saved unheard are kept" {
  set_time_limit(300s)
  tab = Twins.hoard(open_game(frame_rate: 1), steps: 20).tab
  tab.store(:local, "hoard", `{"total":60,"best":{"treasures":3,"time":70000}}`, is_heard: false)
  tab.press("c")
  wait_out_climb()
  expect outcome(tab)[2] == "Your total is now 70 gold."
  expect winnings(tab) == "Best: 3 treasures in 70.00 s. Total: 70 gold."
}

test "winnings that can't be read count as none" {
  tab = open_tab("/")
  tab.store(
    :local,
    "hoard",
    each("nonsense", `{"total":-5}`, `{"total":5,"best":{"treasures":6,"time":1}}`),
  )
  expect winnings(tab) == nothing_won
}

test "stars from before the Hoard still open, and its Show me makes two trips and saves nothing" {
  set_time_limit(300s)
  stars = `{"best":{"spoon":3}}`
  tab = open_with("stars", stars, frame_rate: 1)
  expect tab.attribute("Night 1", "title") == some("The Silver Spoon, 3 of 3 stars")
  tab.click("The Hoard")
  expect tab.texts(css(".winnings, .hoard small")) == ["0 of 5", nothing_won]

  // The choice at the rope isn't the player's to make.
  tab.click("Show me")
  wait(19s)
  tab.press("c")
  expect progress(tab) == "20 of 20" and tab.count(css("#climb")) == 0
  wait(21s)
  expect progress(tab) == "24 of 24" and tab.has_text(css("#advice"), "Up the rope!")
  wait_out_climb()
  expect outcome(tab)[0] == "That's how it's done" and tab.has_text(css("#advice"), "She's away")
  tab.click("Let me try")
  expect tab.texts(css(".briefing :is(h2, .winnings)")) == ["The Hoard", nothing_won]
  expect tab.stored(:local, "hoard") is none and tab.stored(:local, "stars") == some(stars)
}

test "three trips save 60 gold and no stars, and the page still opens on the first night" {
  set_time_limit(300s)
  tab = open_game(frame_rate: 1)
  tab.resize(1200, 760)
  _ = Twins.hoard(tab, steps: 72)
  tab.press("c")
  wait_out_climb()
  expect outcome(tab) == [
    "Away with 3 treasures",
    "60 gold in 65.20 s, and his stirring peaked at 18%.",
    "A new best! Your total is now 60 gold.",
  ]
  tab.reload()
  expect tab.texts(css(".hoard small")) == ["3 of 5"]
  expect night_stars(tab) == ["☆☆☆", "☆☆☆", "☆☆☆", "☆☆☆", "☆☆☆"]
  expect briefing(tab) == "Night 1 The Silver Spoon"
}

test "a steady beat that loses the first night can get away with the Hoard's first treasure" {
  set_time_limit(300s)
  (beat, summary) = each(
    (310ms, "10 gold in 5.89 s, and his stirring peaked at 93%."),
    (2490ms, "10 gold in 47.31 s, and his stirring peaked at 32%."),
  )
  tab = open_game(frame_rate: 1)
  tab.resize(1200, 760)
  tab.click("The Hoard")
  press_steadily(tab, 20, beat)
  tab.press("c")
  wait_out_climb()
  expect outcome(tab)[1] == summary
}
