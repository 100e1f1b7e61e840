import random
import test_tabs { BrowserTab, TestColor, css, open_tab, wait }
import ./picture/swatch
import ./playing { Twins, gauges, open_game, outcome, stamp }
import ./rehearsal { pause_before }
import ./thieves { played }

with test_tabs

// The meter's color where its needle would be for this reading, by default halfway along it.
fn meter_color(tab: BrowserTab, reading: F64, along: F64 = 55.0) -> TestColor {
  box = tab.bounding_box(css("#meter"))
  scale = min(box.width / 200.0, box.height / 120.0)
  angle = reading / 2000.0
  x = box.width / 2.0 + along * scale * angle.sin()
  tab.color_at(css("#meter"), x, box.height - (10.0 + along * angle.cos()) * scale)
}

test "the needle swings both ways with a step's tremor, once that reaches his head" {
  tab = open_tab("/")
  tab.press("space")
  wait(250ms)
  expect meter_color(tab, 0.0) == swatch.moonlight
    and tab.name_of(css("#meter")) == "The needle is in the green"
  expect gauges(tab) == ["Stirring 0%", "Candle 45 s"]

  // It takes 300 ms to arrive, and 375 ms more to peak at 70% of 968.
  wait(425ms)
  expect meter_color(tab, 677.0) == swatch.alarm and meter_color(tab, 0.0) != swatch.moonlight
  expect tab.name_of(css("#meter")) == "The needle is in the red"
  wait(750ms)
  expect meter_color(tab, -634.0) == swatch.alarm and meter_color(tab, 677.0) != swatch.alarm
}

test "the meter's rim turns from green to red at the motion that begins to stir him" {
  tab = open_tab("/")
  wait(50ms)
  for side in [-1.0, 1.0] {
    expect meter_color(tab, side * 450.0, along: 96.0) == swatch.calm
    expect meter_color(tab, side * 550.0, along: 96.0) == swatch.alarm
  }
}

test "a second step half a wobble later stills the needle" {
  tab = open_tab("/")
  tab.press("space")
  wait(750ms)
  tab.press("space")
  wait(675ms)
  expect meter_color(tab, 44.0) == swatch.moonlight
  expect gauges(tab) == ["Stirring 0%", "Candle 44 s"]
}

test "a second step a full wobble later doubles the needle's swing, and he stirs" {
  tab = open_tab("/")
  tab.press("space")
  wait(1500ms)
  tab.press("space")
  wait(675ms)
  expect meter_color(tab, 677.0 + 590.0) == swatch.alarm

  // The swings past the calm limit, less his settling, come to 26,650 of the 150,000 that wake him.
  wait(375ms)
  expect gauges(tab) == ["Stirring 17%", "Candle 43 s"]
  track = tab.bounding_boxes(css(".track"))[0]
  bars = tab.bounding_boxes(css(".track div"))
  expect bars.map(bar => (bar.width / track.width * 100.0).round()) == [17.0, 95.0]
}

// Checks the needle and its spoken label against this motion.
fn check_needle(tab: BrowserTab, motion: Int) {
  is_red = motion.abs() > 500
  expect meter_color(tab, F64(motion)) == if is_red { swatch.alarm } else { swatch.moonlight }
  expect tab.name_of(css("#meter")) == "The needle is in the {if is_red { "red" } else { "green" }}"
}

// Returns whether the needle is in the red.
fn check_meter(twins: Twins) -> Bool {
  check_needle(twins.tab, twins.heist.meter())
  expect gauges(twins.tab)[0] == "Stirring {twins.heist.stir / 1500}%"
  twins.heist.meter().abs() > 500
}

test "the needle shows the motion that stirs him after every step, out and back and on the rope" {
  set_time_limit(180s)
  var twins = Twins(:spoon), reds_on_way_back = 0
  for foothold in twins.heist.choice.route() {
    // Rests this short keep him ringing, so that the needle is seldom upright.
    twins.step_in_time(400)
    twins.pass(360)
    if check_meter(twins) and foothold.way == :back { reds_on_way_back += 1 }
  }

  expect reds_on_way_back == 3
  expect twins.heist.stage == :climbing and twins.heist.meter().abs() > 200
}

test "the needle is in the red at the moment that he wakes" {
  set_time_limit(120s)
  var twins = Twins(:purse)
  for _ in 0..3 { twins.step() }
  while not twins.heist.stage.is_over() { twins.pass(10) }
  expect twins.heist.stage == :woken and check_meter(twins)
}

// Plays the first night in time, but with the last two presses together, until she's away.
fn escape_with_a_stamp() -> Twins {
  var twins = Twins(:spoon)
  for _ in 0..19 { twins.step_in_time(1400) }
  twins.step()
  twins.pass(2000)
  twins
}

test "after an escape the needle swings on into the red and dies away, and he never wakes" {
  set_time_limit(180s)
  tab = escape_with_a_stamp().tab
  check_needle(tab, 1011)
  wait(600ms)
  check_needle(tab, -215)
  wait(400ms)
  check_needle(tab, -1371)
  wait(9300ms)
  check_needle(tab, 0)
  expect gauges(tab)[0] == "Stirring 53%" and tab.count(css(".goals .met")) == 2
  expect outcome(tab)
    == ["The Silver Spoon is yours", "There and back in 17.73 s, and his stirring peaked at 53%."]
}

test "the needle dies away after he wakes, and after the candle goes out" {
  set_time_limit(180s)
  tab = open_game()
  stamp(tab)
  wait(670ms)
  check_needle(tab, 2000)
  wait(500ms)
  check_needle(tab, -2000)
  wait(11_500ms)
  check_needle(tab, 0)
  expect gauges(tab)[0] == "Stirring 100%"

  tab.click("Start over")
  tab.press("space")
  wait(44_300ms)
  tab.press("space")
  wait(700ms)
  expect tab.is_visible("It's too dark to find another foothold.")
  check_needle(tab, 673)
  wait(400ms)
  check_needle(tab, -136)
  wait(11_600ms)
  check_needle(tab, 0)
}

type Ending = escape | waking | darkness | show

// Plays a night up to the moment at which it ends in this way.
fn Ending.reach(self) -> Twins {
  if self == :escape { return escape_with_a_stamp() }

  var twins = Twins(:purse)
  if self == :show {
    twins.tab.click("Show me")
    twins.heist = played(:purse, pause_before)
    wait(Duration.from_ms(twins.heist.time))
  } else if self == :waking {
    for _ in 0..7 { twins.step() }
    while not twins.heist.stage.is_over() { twins.pass(10) }
  } else {
    twins.step()
    twins.pass(44_900)

    // These come too late to wake him, and would if they still counted.
    for _ in 0..5 { twins.step() }
    twins.pass(100)
  }

  expect twins.heist.stage.is_over()
  twins
}

// The gauges, and a row of pixels along the trace, just off its middle.
fn record_of_night(tab: BrowserTab) -> (List<Text>, List<TestColor>) {
  box = tab.bounding_box(css("#trace"))
  row = List.filled_by(60, x => tab.color_at(css("#trace"), box.width * F64(x) / 60.0, 41.0))
  (gauges(tab), row)
}

test "after any ending the needle follows the motion at his head, and nothing else changes" {
  set_time_limit(300s)
  Twins { tab, heist } = each(Ending.all).reach()
  tab.resize(1280, 800, pixel_ratio: 2.0)
  at_end = record_of_night(tab)
  var rng = random.new(1), since_end = 0, card = List<Text>()
  while since_end < 12_500 {
    gap = 10 * (1 + rng.below(120))
    wait(Duration.from_ms(gap))
    since_end += gap
    motion = heist.tremors.sum(tremor => tremor.at_ear(heist.time + since_end))
    check_needle(tab, motion.clamp(-2000, 2000))

    // The show leaves little ringing, so this finds both edges of the needle.
    for edge in [-20, 20] {
      color = meter_color(tab, F64(motion.clamp(-2000, 2000) + edge), along: 75.0)
      expect color == swatch.alarm or color == swatch.moonlight
    }

    if card.is_empty() { card = tab.texts(css(".outcome, .goals .met, .unearned")) }
    if since_end < 1400 { card.clear() }
  }

  expect record_of_night(tab) == at_end
  expect tab.texts(css(".outcome, .goals .met, .unearned")) == card
}

// The trace's color for this time and motion, while it shows the first eight seconds.
fn trace_color(tab: BrowserTab, time: F64, motion: F64) -> TestColor {
  box = tab.bounding_box(css("#trace"))
  y = (box.height - 8.0) / 2.0 * (1.0 + motion / 1800.0)
  tab.color_at(css("#trace"), 4.0 + (box.width - 4.0) * time / 8000.0, y)
}

fn is_amber(color: TestColor) -> Bool { color.r > 240 and 170 < color.g < 210 and color.b < 120 }

test "the trace keeps both tremors of a canceled pair, around a sum that's nearly flat" {
  tab = open_tab("/")
  tab.press("space")
  wait(750ms)
  tab.press("space")
  wait(1500ms)
  expect tab.name_of(css("#trace")) == "A trace of 2 tremors"
  expect trace_color(tab, 675.0, 677.0) == swatch.alarm
  expect trace_color(tab, 1425.0, 44.0) == swatch.moonlight
  expect is_amber(trace_color(tab, 1425.0, 677.0)) and is_amber(trace_color(tab, 1425.0, -634.0))
  expect trace_color(tab, 1425.0, 1300.0).a == 0
}
