// A way through each night, which the page plays when someone asks to be shown.
import ./heist { Heist }
import ./night { Foothold }

// The pause between figures lets the giant settle.
const rest_time = 1400

// How long a perfect thief leaves between the step before and her step onto this foothold.
pub fn pause_before(foothold: Foothold) -> Int {
  if foothold.place == 0 { rest_time } else { foothold.region.wobble / foothold.figure.beats }
}

pub fn is_step_due(heist: Heist) -> Bool {
  foothold = heist.next_foothold() else return false
  heist.stage == :waiting or heist.time >= heist.last_step_time() + pause_before(foothold)
}

// Two trips of the Hoard are enough to show both sides of the choice at the rope.
pub fn is_climb_due(heist: Heist) -> Bool {
  heist.stage == :at_rope and heist.treasures_in_sack() == 2
}
