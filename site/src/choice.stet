// What the player can choose: one of the five nights, or the Hoard, which strings them together.
import ./night { Foothold, Night, plain_force, takes_nights_in_order }
import ./sack

pub type Choice = night(Night) | hoard

// Each night comes once, in order. `Trip.new` and `sack.treasures_at` both count on that, and the
// claims of `Choice.route` prove it.
const hoard_route: List<Foothold> = Night.all.flat_map(night => night.route())

// The sack starts empty and loses nothing. It gains one treasure at each turn for home, and only
// there.
pub spec fn fills_sack(route: [Foothold]) -> Bool {
  route.size > 0 and sack.treasures_at(route[0]) == 0 and every step in 1..route.size {
    sack.treasures_at(route[step]) - sack.treasures_at(route[step - 1])
      == if route[step - 1].way == :out and route[step].way == :back { 1 } else { 0 }
  }
}

// Every foothold that she could tread on, in order.
pub fn Choice.route(self) -> List<Foothold> {
  claim not result.is_empty() and takes_nights_in_order(result)
  claim if self == :hoard { fills_sack(result) }

  match self {
    :night(night) => night.route()
    :hoard => hoard_route
  }
}

// The weight of a step onto this foothold, as a percentage of an empty-handed one.
pub fn Choice.load_on(self, foothold: Foothold) -> Int {
  match self {
    :night(night) => if foothold.way == :back { night.load } else { 100 }
    :hoard => sack.load(sack.treasures_at(foothold))
  }
}

// How hard a step on this foothold shakes him.
pub fn Choice.force_on(self, foothold: Foothold) -> u16 {
  spec unloaded = if foothold.is_button() { 2 * plain_force } else { plain_force }
  claim if self is :night(_) {
    if foothold.way == :out { result == unloaded } else { result > unloaded }
  }

  claim if self == :hoard { result * 10 == unloaded * (10 + sack.treasures_at(foothold)) }

  force = if foothold.is_button() { 2 * plain_force } else { plain_force }
  u16(force * @load_on(foothold) / 100)
}
