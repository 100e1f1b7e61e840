// Watching Show me, and taking over from it.
import random
import test_tabs { css, wait }
import ./heist { Heist }
import ./night { Night }
import ./playing {
  Twins, advice, briefing, button, climb_to_card, end_to_card, gauges, night_stars, open_game,
  outcome, progress, stamp, steal_spoon,
}
import ./sleep { percent_awake }

with test_tabs

test "Show me plays the night through, and earns no stars" {
  set_time_limit(120s)
  tab = open_game()
  tab.click("Show me")
  wait(23s)
  expect progress(tab) == "20 of 20" and outcome(tab)[0] == "That's how it's done"
  expect tab.has_text(css("#advice"), "She's away")
  tab.click("Let me try")
  expect progress(tab) == "0 of 20"
  expect tab.attribute("Night 1", "title") == some("The Silver Spoon, 0 of 3 stars")
}

test "Show me on the card of a loss plays that night, and earns no stars" {
  set_time_limit(180s)
  tab = open_game(frame_rate: 1)
  tab.resize(1200, 760)
  tab.click("Night 3")
  stamp(tab)
  wait(3s)
  expect outcome(tab)[0] == "He's awake!" and outcome(tab)[1].starts_with("You took 8 of 28 steps.")
  tab.click("Show me")
  wait(29s)
  expect progress(tab) == "28 of 28" and outcome(tab)[0] == "That's how it's done"
  tab.press("enter")
  expect briefing(tab) == "Night 3 The Fat Purse" and progress(tab) == "0 of 28"
  expect night_stars(tab) == ["☆☆☆", "☆☆☆", "☆☆☆", "☆☆☆", "☆☆☆"]
}

test "choosing another night stops Show me, and that night is the player's own" {
  set_time_limit(180s)
  tab = open_game(frame_rate: 1)
  tab.resize(1200, 760)
  tab.click("Show me")
  wait(4s)
  tab.click("Night 2")
  wait(3s)
  expect briefing(tab) == "Night 2 The Golden Egg" and progress(tab) == "0 of 24"
  var twins = Twins { tab, heist: Heist(:night(:egg)) }
  twins.play_to(24)
  twins.pass(climb_to_card)
  expect outcome(tab)[1] == "There and back in 19.34 s, and his stirring peaked at 12%."
  tab.reload()
  expect night_stars(tab)[..2] == ["☆☆☆", "★★★"] and briefing(tab) == "Night 1 The Silver Spoon"
}

test "a press during the show's climb starts the night afresh, with none of the show's steps" {
  set_time_limit(120s)
  tab = open_game()
  tab.click("Show me")
  wait(19s)
  expect progress(tab) == "20 of 20" and tab.texts(css("#step strong")) == ["My turn"]
  expect tab.has_text(css("#advice"), "Up the rope!")
  if each(true, false) { tab.click("My turn") } else { tab.press("space") }
  wait(2s)
  expect progress(tab) == "0 of 20" and tab.count(css(".briefing")) == 1
  tab.press("space")
  wait(1s)
  expect progress(tab) == "1 of 20"
}

// Stands for ten seconds, and gives the most that he has stirred. The page tells that only after an
// escape, so this reads the gauge at the moment when the rules have him at his worst.
fn peak_while_standing(edit twins: Twins) -> Int {
  end = twins.heist.time + 10_000
  var ahead = copy twins.heist, worst_time = ahead.time
  while ahead.time < end {
    worst = ahead.worst_stir
    ahead.tick()
    if ahead.stir > worst { worst_time = ahead.time }
  }

  peak = percent_awake(ahead.worst_stir)
  twins.pass(worst_time - twins.heist.time)
  expect gauges(twins.tab)[0] == "Stirring {peak}%"
  twins.pass(end - twins.heist.time)
  peak
}

// Touches nothing until the night ends, which has to be at just this time, and its card shows.
fn stand_until_end(edit twins: Twins, time: Int) {
  twins.pass(time - twins.heist.time + end_to_card - 10)
  expect outcome(twins.tab).is_empty()
  twins.pass(10)
}

test "a press takes over and is her next step, and the night runs on to its own card" {
  set_time_limit(300s)
  var twins = Twins(:spoon)
  tab = twins.tab
  twins.watch(4000)
  expect button(tab) == "Take over: 4 of 20" and advice(tab).starts_with("Watch. ")
  twins.step()
  expect button(tab) == "Step: 5 of 20" and gauges(tab)[1] == "Candle 41 s"
  expect advice(tab) == "Ribs: two steps, 0.54 s apart."
  twins.pass(750)
  twins.step()
  expect peak_while_standing(edit twins) == 12
  expect button(tab) == "Step: 6 of 20" and gauges(tab)[0] == "Stirring 0%"
  stand_until_end(edit twins, 45_000)
  expect outcome(tab)[0] == "The candle went out"
  expect outcome(tab)[1].starts_with("You took 6 of 20 steps.")
  expect tab.name_of(css("#trace")) == "A trace of 6 tremors"
}

test "each kind of press takes over with one step, and R then begins a fresh night" {
  set_time_limit(300s)
  tab = open_game()
  for way in ["enter", "tap", "click", "held space"] {
    tab.click("Show me")
    wait(4s)
    match way {
      "tap" => tab.tap(css("#scene"))
      "click" => tab.click("Take over")
      "held space" => tab.key_down("space")
      else => tab.press(way)
    }

    for _ in 0..4 {
      wait(500ms)
      if way == "held space" { tab.key_repeat("space") }
    }

    if way == "held space" { tab.key_up("space") }
    expect (way, button(tab)) == (way, "Step: 5 of 20")
    tab.press("r")
    wait(500ms)
    expect button(tab) == "Step: 0 of 20" and tab.count(css(".briefing")) == 1
    expect tab.name_of(css("#trace")) == "A trace of 0 tremors"
    expect tab.name_of(css("#meter")) == "The needle is in the green"
    expect gauges(tab) == ["Stirring 0%", "Candle 45 s"]
  }
}

test "taken over with the harp, her steps are loaded, and have to be canceled" {
  set_time_limit(300s)
  (presses, peak) = each((3, 16), (1, 31))
  var twins = Twins(:harp)
  twins.watch(11_500)
  expect button(twins.tab) == "Take over: 15 of 30"
  for press in 0..presses {
    if press > 0 { twins.pass(240) }
    twins.step()
  }

  expect peak_while_standing(edit twins) == peak
  expect button(twins.tab) == "Step: {15 + presses} of 30"
  expect twins.heist.tremors[0].force == 1000
  expect twins.heist.tremors[15..].all(tremor => tremor.force == 1350)
}

test "taking over is a step however soon it follows Show me's" {
  set_time_limit(300s)
  var twins = Twins(:spoon)
  twins.watch(100)
  twins.step()
  expect button(twins.tab) == "Step: 2 of 20"
  expect peak_while_standing(edit twins) == 79
  stand_until_end(edit twins, 45_000)
  expect outcome(twins.tab)[0] == "The candle went out" and progress(twins.tab) == "2 of 20"
}

test "a press just as Show me's step is due takes its place, and one just after it is another" {
  set_time_limit(120s)
  (time, steps) = each((750, 2), (760, 3))
  var twins = Twins(:spoon)
  twins.watch(time)
  twins.step()
  twins.pass(600)
  expect button(twins.tab) == "Step: {steps} of 20"
}

test "on any night, at any moment, he stirs as if the player had made every step" {
  set_time_limit(300s)
  night = each(Night.all)
  var rng = random.new(night.number()), twins = Twins(night, frame_rate: 1)
  tab = twins.tab
  for _ in 0..4 {
    twins.watch(10 + 10 * rng.below(1800))
    for _ in 0..4 {
      twins.step()
      twins.pass(10 * rng.below(200))
      heist = twins.heist
      expect button(tab) == "Step: {heist.steps_taken()} of {heist.route.size}"
      expect gauges(tab) == [
        "Stirring {percent_awake(heist.stir)}%",
        "Candle {heist.candle_left().ceil_div(1000)} s",
      ]

      // Once he's awake, Space is for the card.
      if heist.stage.is_over() { break }
    }

    tab.click("Start over")
    twins.heist = Heist(:night(night))
  }
}

test "taken over in the Hoard, she waits at the rope where Show me would have climbed" {
  set_time_limit(300s)
  var twins = Twins.hoard(open_game())
  tab = twins.tab
  twins.watch(38_200)
  expect button(tab) == "Take over: 22 of 24" and gauges(tab)[2] == "Gold 30"
  twins.step()
  twins.pass(750)
  twins.step()
  twins.pass(3000)
  expect button(tab) == "Step: 24 of 24" and tab.is_visible("Climb")
  expect gauges(tab)[1] == "Candle 32 s"
  twins.step()
  twins.pass(750)
  twins.step()
  expect button(tab) == "Step: 2 of 28"
  stand_until_end(edit twins, 73_540)
  expect outcome(tab)[0] == "The candle went out"
  expect outcome(tab)[1].starts_with("She dropped 30 gold.")
}

test "at the rope C doesn't take over, and a press does by beginning the next trip" {
  set_time_limit(300s)
  var twins = Twins.hoard(open_game())
  tab = twins.tab
  twins.watch(19_000)
  tab.press("c")
  expect button(tab) == "Take over: 20 of 20" and tab.count(css("#climb")) == 0
  twins.step()
  twins.step()
  expect button(tab) == "Step: 2 of 24"
  stand_until_end(edit twins, 24_290)
  expect outcome(tab)[0] == "He's awake!" and outcome(tab)[1].starts_with("She dropped 10 gold.")
  expect outcome(tab).size == 2
  tab.click("Try again")
  expect button(tab) == "Step: 0 of 20" and tab.count(css(".briefing")) == 1
}

test "the Hoard can be taken over until the very tick in which Show me climbs" {
  set_time_limit(300s)
  (time, before, after) = each(
    (39_230ms, "Take over: 24 of 24", "Step: 1 of 28"),
    (39_240ms, "My turn: 24 of 24", "Step: 0 of 20"),
  )
  tab = open_game(frame_rate: 1)
  tab.click("The Hoard")
  tab.click("Show me")
  wait(time)
  expect button(tab) == before
  tab.press("space")
  wait(1s)
  expect button(tab) == after
}

test "a night that's taken over for its last step saves no stars, but the next try does" {
  set_time_limit(300s)
  var twins = Twins(:spoon)
  tab = twins.tab
  twins.watch(18_480)
  twins.step()
  twins.pass(climb_to_card)
  expect outcome(tab) == [
    "The Silver Spoon is yours",
    "There and back in 18.48 s, and his stirring peaked at 8%.",
    "Show me helped, so these stars aren't kept.",
  ]
  expect tab.texts(css(".goals .met span")) == ["Get away", "Keep him to 40%", "Within 19 s"]
  expect tab.texts(css(".outcome button")) == ["Next night", "Try again"]
  expect tab.stored(:local, "stars") is none

  tab.click("Try again")
  steal_spoon(tab, 1400ms)
  expect tab.attribute("Night 1", "title") == some("The Silver Spoon, 3 of 3 stars")
}

test "a Hoard that's taken over saves no gold, whether C, Climb or the candle starts the climb" {
  set_time_limit(300s)
  var twins = Twins.hoard(open_game(frame_rate: 1))
  tab = twins.tab
  twins.watch(18_480)
  twins.step()
  match each(0..3) {
    0 => tab.press("c")
    1 => tab.click("Climb")
    else => twins.pass(35_060)
  }

  twins.pass(climb_to_card)
  expect outcome(tab) == [
    "Away with 1 treasure",
    "10 gold in 18.48 s, and his stirring peaked at 6%.",
    "Show me helped, so this gold isn't kept.",
  ]
  expect tab.stored(:local, "hoard") is none
}

test "a press that comes before Show me's first step makes the whole night the player's own" {
  set_time_limit(300s)
  tab = open_game()
  tab.click("Show me")
  expect button(tab) == "Take over: 0 of 20"
  steal_spoon(tab, 1400ms)
  expect outcome(tab)
    == ["The Silver Spoon is yours", "There and back in 18.48 s, and his stirring peaked at 8%."]
  expect tab.attribute("Night 1", "title") == some("The Silver Spoon, 3 of 3 stars")
}

test "the help explains taking over, and Show me waits for it to close" {
  set_time_limit(120s)
  var twins = Twins(:spoon)
  tab = twins.tab
  twins.watch(4000)
  tab.click("How to play")
  expect tab.has_text(css(".help"), "until you take over with a step of your own")
  wait(3s)
  tab.press("escape")
  expect button(tab) == "Take over: 4 of 20"
  tab.press("space")
  expect button(tab) == "Step: 5 of 20"
}
