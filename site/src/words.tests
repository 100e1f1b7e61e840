import ./night { Night }
import ./thieves { hoarded, pass_time, wait_for_beat }

// Each piece of advice that a perfect thief is given, without the repeats.
fn advice_through(night: Night) -> List<Text> {
  var heist = Heist(:night(night)), lines = List<Text>()
  for _ in night.route() {
    wait_for_beat(edit heist)
    if lines.last() != some(advice(heist)) { lines.push(advice(heist)) }
    heist.step()
  }

  lines + [advice(heist)]
}

expect advice_through(:spoon) == [
  "Belly: two steps, 0.75 s apart.",
  "Ribs: two steps, 0.54 s apart.",
  "Collarbone: two steps, 0.36 s apart.",
  "Got it! Steps are now 20% heavier. Collarbone: two steps, 0.36 s apart.",
  "Ribs: two steps, 0.54 s apart.",
  "Belly: two steps, 0.75 s apart.",
  "Up the rope! Hold your breath…",
]

expect advice_through(:harp)[..2] == [
  "Belly: three steps, 0.50 s apart.",
  "Belly: three steps, 0.75 s apart. The button rings twice as hard.",
]

test "a thief who has stirred him is told to wait" {
  var heist = Heist(:night(:spoon))
  heist.step()
  heist.step()
  pass_time(edit heist, 2500)
  expect advice(heist).starts_with("He's stirring!")
}

expect Night.all.map(night => goal(:swiftly, night))
  == ["Within 19 s", "Within 20 s", "Within 25 s", "Within 23 s", "Within 27 s"]

test "in the Hoard, the advice gives the sack's weight at each turn and the stakes at the rope" {
  expect [10, 32, 117].map(steps => advice(hoarded(steps, rest: 1600))) == [
    "Got it! Steps are now 10% heavier. Collarbone: two steps, 0.36 s apart.",
    "Got it! Steps are now 20% heavier. Collarbone: two steps, 0.36 s apart.",
    "Got it! Steps are now 50% heavier. Collarbone: two steps, 0.36 s apart.",
  ]
  expect [20, 21, 44, 72, 102].map(steps => advice(hoarded(steps))) == [
    "She has 10 gold. Climb, or go for 20 more. Belly: two steps, 0.75 s apart.",
    "Belly: two steps, 0.75 s apart.",
    "She has 30 gold. Climb, or go for 30 more. Belly: two steps, 0.75 s apart.",
    "She has 60 gold. Climb, or go for 40 more. Belly: three steps, 0.50 s apart.",
    "She has 100 gold. Climb, or go for 50 more. Belly: two steps, 0.75 s apart.",
  ]
}
