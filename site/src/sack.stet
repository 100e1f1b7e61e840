// The sack that she carries in the Hoard. She takes the nights' treasures in order, so their count
// says all that's in it.
import ./night { Foothold, Night }

pub type Treasures = Int where 0 <= it <= 5

// What she's carrying as she steps onto this foothold of the Hoard. Every earlier night has given
// her one treasure, which holds only because the Hoard has each night once, in order.
pub fn treasures_at(foothold: Foothold) -> Treasures {
  Int(foothold.night) + if foothold.way == :back { 1 } else { 0 }
}

// The weight of a step, as a percentage of an empty-handed one.
pub fn load(treasures: Treasures) -> Int { 100 + 10 * treasures }

pub fn worth(treasure: Night) -> Int { 10 * treasure.number() }

pub fn gold(treasures: Treasures) -> Int {
  claim result == [0, 10, 30, 60, 100, 150][treasures]

  Night.all[..treasures].sum(worth)
}
