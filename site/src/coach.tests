import ./night { Night }
import ./thieves { pass_time, stepped_after }

test "a step's verdict goes by where in the wobble it landed" {
  expect last_verdict(stepped_after(:spoon, [])) is none
  expect last_verdict(stepped_after(:spoon, [0])) is none
  expect last_verdict(stepped_after(:spoon, [0, 600])) is some(:early)
  expect last_verdict(stepped_after(:spoon, [0, 750])) is some(:hushed)
  expect last_verdict(stepped_after(:spoon, [0, 900])) is some(:late)
  expect last_verdict(stepped_after(:spoon, [0, 1500])) is some(:doubled)
  expect last_verdict(stepped_after(:spoon, [0, 2250])) is some(:hushed)
  expect last_verdict(stepped_after(:spoon, [0, 0, 0])) is some(:louder)
}

test "the middle of a trio or a button is on the beat, and its last step hushes" {
  expect last_verdict(stepped_after(:harp, [0, 500])) is some(:on_the_beat)
  expect last_verdict(stepped_after(:harp, [0, 750])) is some(:late)
  expect last_verdict(stepped_after(:harp, [0, 500, 500])) is some(:hushed)
  expect last_verdict(stepped_after(:harp, [0, 500, 500, 1400, 750])) is some(:on_the_beat)
  expect last_verdict(stepped_after(:harp, [0, 500, 500, 1400, 750, 750])) is some(:hushed)
}

// Steps when the dial says to, and rests for a while before each figure.
fn follow_dial(edit heist: Heist, steps: Int) {
  while heist.steps_taken() < steps and next_cue(heist) is some(cue) {
    is_rested = cue.foothold.place > 0 or heist.time >= heist.last_step_time() + 1400
    is_time = if cue.aim is some(aim) { (cue.ringing.phase - aim).abs() < 0.01 } else { true }
    if heist.stage == :waiting or (is_rested and is_time) { heist.step() }
    heist.tick()
  }
}

test "following the dial wins every night" {
  var heist = Heist(:night(each(Night.all)))
  follow_dial(edit heist, heist.route.size)
  pass_time(edit heist, 2000)
  expect heist.stage == :escaped
}

test "following the dial through the next pair mops up a pair that was fumbled" {
  var heist = stepped_after(:spoon, [0, each(500, 600, 900, 1000)])
  expect Ringing(heist.tremors, :belly, heist.time).size > 0.5
  follow_dial(edit heist, 4)
  expect Ringing(heist.tremors, :belly, heist.time).size < 0.15
}
