// What the Hoard has won the player so far, which is saved.
import json { Json }
import ./heist { Heist }
import ./sack { Treasures }

// What she got away with. `time` is in milliseconds, from her first step to her last.
pub type Haul { pub readonly treasures: Treasures, pub readonly time: Int }
pub Haul is Json

pub fn haul_of(heist: Heist) -> Haul? {
  claim (result is not none) == (heist.choice == :hoard and heist.stage == :escaped)
  claim if result is some(haul) {
    haul.treasures == heist.treasures_in_sack()
      and haul.time == heist.tremors[heist.tremors.size - 1].at - heist.tremors[0].at
  }

  if heist.choice != :hoard or heist.stage != :escaped { return none }
  Haul { treasures: heist.treasures_in_sack(), time: heist.last_step_time() }
}

fn Haul.beats(self, other: Haul) -> Bool {
  if @treasures == other.treasures { @time < other.time } else { @treasures > other.treasures }
}

pub type Gold = Int where it >= 0

pub type Treasury { pub readonly total: Gold = 0, pub readonly best: Haul? = none }
pub Treasury is Json

pub fn Treasury.new() -> Treasury {
  claim result.total == 0 and result.best is none

  Treasury {}
}

// What one escape did to the treasury.
pub data Receipt { total: Gold, is_new_best: Bool }

pub fn Treasury.add(edit self, haul: Haul) -> Receipt {
  claim @total == old @total + [0, 10, 30, 60, 100, 150][haul.treasures] and result.total == @total
  claim @best == if result.is_new_best { some(haul) } else { old @best }

  // Matching the best isn't beating it.
  claim result.is_new_best
    == (old @best is none
      or (old @best is some(held)
        and (haul.treasures > held.treasures
          or (haul.treasures == held.treasures and haul.time < held.time))))

  // This adds no rule, since it follows from the two claims above. It checks them: if they and the
  // code ever shared a slip that let a poor escape replace a better haul, this would be refused.
  claim if old @best is some(held) {
    @best is some(kept)
      and kept.treasures >= held.treasures
      and (kept.treasures > held.treasures or kept.time <= held.time)
  }

  is_new_best = @best.map(best => haul.beats(best)) else true
  if is_new_best { @best = haul }
  @total += sack.gold(haul.treasures)
  Receipt { total: @total, is_new_best }
}
