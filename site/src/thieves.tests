// Thieves for the other tests to send across.
import ./heist { Heist }
import ./night { Foothold, Night }
import ./rehearsal { pause_before }

pub fn pass_time(edit heist: Heist, milliseconds: Int) {
  for _ in 0..milliseconds / 10 { heist.tick() }
}

// Plays a night to its end. `pause` says how long to wait before stepping onto each foothold.
pub fn played(night: Night, pause: fn(Foothold) -> Int) -> Heist {
  var heist = Heist(:night(night))
  for foothold in night.route() {
    pass_time(edit heist, pause(foothold))
    heist.step()
  }

  pass_time(edit heist, 2000)
  heist
}

// Plays the Hoard up to this step, with each on its beat and this long a rest between figures.
pub fn hoarded(steps: Int, rest: Int = 1400) -> Heist {
  var heist = Heist(:hoard)
  for foothold in heist.choice.route()[..steps] {
    pass_time(edit heist, if foothold.place == 0 { rest } else { pause_before(foothold) })
    heist.step()
  }

  heist
}

// Lets time pass until the heist is over.
pub fn waited_out(take heist: Heist) -> Heist {
  while not heist.stage.is_over() { heist.tick() }
  heist
}

pub fn climbed(take heist: Heist) -> Heist {
  heist.climb()
  waited_out(heist)
}
