// Thieves for the other tests to send across.
import ./heist { Heist }
import ./night { Foothold, Night }

pub fn pass_time(edit heist: Heist, milliseconds: Int) {
  for _ in 0..milliseconds / 10 { heist.tick() }
}

// Plays a night to its end. `pause` says how long to wait before stepping onto each foothold.
pub fn played(night: Night, pause: fn(Foothold) -> Int) -> Heist {
  var heist = Heist(:night(night))
  for foothold in night.route() {
    pass_time(edit heist, pause(foothold))
    heist.step()
  }

  pass_time(edit heist, 2000)
  heist
}
