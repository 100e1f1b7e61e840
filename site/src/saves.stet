// The stars and the gold that the browser keeps.
import storage
import ./heist { Heist }
import ./night { Night }
import ./stars { Record, Stars }
import ./treasury { Haul, Receipt, Treasury, haul_of }

live saved_stars = storage.slot("stars", Record())

pub live record = @saved_stars.value

live saved_gold = storage.slot("hoard", Treasury())

pub live winnings = @saved_gold.value

// Saves whatever a finished heist has won. There's a receipt if that was gold.
pub fn keep(heist: Heist) -> Receipt? {
  if heist.stage == :escaped and heist.choice is :night(night) {
    add_stars(night, stars.earned_by(heist))
  }

  add_haul(try haul_of(heist))
}

fn add_stars(night: Night, earned: Stars) { @saved_stars.change(it => it.add(night, earned)) }

fn add_haul(haul: Haul) -> Receipt? { @saved_gold.change(it => it.add(haul)) }
