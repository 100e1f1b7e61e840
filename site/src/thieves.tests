// Thieves for the other tests to send across.
import ./choice { Choice }
import ./heist { Heist }
import ./night { Foothold, Night }
import ./rehearsal { pause_before }

pub fn pass_time(edit heist: Heist, milliseconds: Int) {
  for _ in 0..milliseconds / 10 { heist.tick() }
}

// Takes a step after each of these pauses.
pub fn stepped_after(night: Night, pauses: [Int]) -> Heist {
  var heist = Heist(:night(night))
  for pause in pauses {
    pass_time(edit heist, pause)
    heist.step()
  }

  heist
}

// Plays a night to its end. `pause` says how long to wait before stepping onto each foothold.
pub fn played(night: Night, pause: fn(Foothold) -> Int) -> Heist {
  var heist = stepped_after(night, night.route().map(foothold => pause(foothold)))
  pass_time(edit heist, 2000)
  heist
}

// To play in time is to step on each beat, with a rest of this long between figures.
pub const usual_rest = 1400

pub fn pause_in_time(foothold: Foothold, rest: Int) -> Int {
  if foothold.place == 0 { rest } else { pause_before(foothold) }
}

pub fn wait_for_beat(edit heist: Heist, rest: Int = usual_rest) {
  pass_time(edit heist, pause_in_time(heist.route[heist.steps_taken()], rest))
}

// Plays in time until she has taken this many steps in all, or the heist is over.
pub fn play_to(edit heist: Heist, steps: Int, rest: Int = usual_rest) {
  for _ in heist.steps_taken()..steps {
    wait_for_beat(edit heist, rest: rest)
    heist.step()
  }
}

pub fn played_to(choice: Choice, steps: Int, rest: Int = usual_rest) -> Heist {
  var heist = Heist(choice)
  play_to(edit heist, steps, rest: rest)
  heist
}

pub fn hoarded(steps: Int, rest: Int = usual_rest) -> Heist { played_to(:hoard, steps, rest: rest) }

// Lets time pass until the heist is over.
pub fn waited_out(take heist: Heist) -> Heist {
  while not heist.stage.is_over() { heist.tick() }
  heist
}

pub fn climbed(take heist: Heist) -> Heist {
  heist.climb()
  waited_out(heist)
}
