// The three stars that a night can earn, and the record of them that's saved.
import json { Json }
import ./heist { Heist }
import ./night { Night }
import ./sleep { percent_awake, waking_point }

pub type Goal = escape | softly | swiftly

// A soft-footed thief never stirs him past this percentage.
pub const soft_limit = 40

pub type Stars = Int where 0 <= it <= 3

pub fn Goal.is_met(self, heist: Heist) -> Bool {
  // The limits are spelled out afresh, so that a slip in a constant or a helper can't move them
  // too. The page rounds his stirring down, so anything short of 41% reads as 40% or less.
  spec got_away = heist.stage == :escaped and heist.choice != :hoard
  claim if self == :escape { result == got_away }
  claim if self == :softly {
    result == (got_away and heist.worst_stir * 100 < waking_point * 41)
  }

  claim if heist.choice == :hoard { not result }
  claim if self == :swiftly and heist.choice is :night(played) {
    result
      == (got_away and heist.tremors[heist.tremors.size - 1].at - heist.tremors[0].at <= played.par)
  }

  :night(night) = heist.choice else return false
  heist.stage == :escaped and match self {
    :escape => true
    :softly => percent_awake(heist.worst_stir) <= soft_limit
    :swiftly => heist.last_step_time() <= night.par
  }
}

pub fn earned_by(heist: Heist) -> Stars {
  claim (result > 0) == (heist.stage == :escaped and heist.choice != :hoard)
  claim if heist.stage == :escaped and heist.choice != :hoard {
    result
      == 1
        + (if Goal.softly.is_met(heist) { 1 } else { 0 })
        + (if Goal.swiftly.is_met(heist) { 1 } else { 0 })
  }

  Goal.all.count(goal => goal.is_met(heist))
}

// The most stars that one heist has earned on each night, by the night's name.
pub type Record { best: Map<Text, Stars> = Map() }
pub Record is Json

pub fn Record.new() -> Record {
  claim every night: Night { result.stars(night) == 0 }

  Record {}
}

pub fn Record.stars(self, night: Night) -> Stars { @best.get(night.name) else 0 }

pub fn Record.add(edit self, night: Night, stars: Stars) {
  claim @stars(night) == max(old @stars(night), stars)

  // Playing one night never costs a star on another.
  claim every other: Night { other == night or @stars(other) == old @stars(other) }

  if stars > @stars(night) { @best[night.name] = stars }
}

// Where someone who comes back would carry on.
pub fn Record.first_unwon(self) -> Night? { Night.all.first_where(night => @stars(night) == 0) }
