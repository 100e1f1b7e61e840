// What the player can choose: one of the five nights, or the Hoard, which strings them together.
import ./night { Foothold, Night, plain_force }
import ./sack

pub type Choice = night(Night) | hoard

// Every foothold that she could tread on, in order.
pub fn Choice.route(self) -> List<Foothold> {
  claim not result.is_empty()

  match self {
    :night(night) => night.route()
    :hoard => Night.all.flat_map(night => night.route())
  }
}

// The weight of a step onto this foothold, as a percentage of an empty-handed one.
pub fn Choice.load_on(self, foothold: Foothold) -> Int {
  match self {
    :night(night) => if foothold.way == :back { night.load } else { 100 }
    :hoard => sack.load(sack.treasures_at(foothold))
  }
}

// How hard a step on this foothold shakes him.
pub fn Choice.force_on(self, foothold: Foothold) -> u16 {
  spec unloaded = if foothold.is_button() { 2 * plain_force } else { plain_force }
  claim if self is :night(_) {
    if foothold.way == :out { result == unloaded } else { result > unloaded }
  }

  claim if self == :hoard { result * 10 == unloaded * (10 + sack.treasures_at(foothold)) }

  force = if foothold.is_button() { 2 * plain_force } else { plain_force }
  u16(force * @load_on(foothold) / 100)
}
