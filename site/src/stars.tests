import ./rehearsal { pause_before }
import ./thieves { played }

fn goals_met(night: Night, rest: Int) -> List<Goal> {
  heist = played(night, foothold => if foothold.place == 0 { rest } else { pause_before(foothold) })
  Goal.all.filter(goal => goal.is_met(heist))
}

test "every night's three stars can be earned at once" {
  expect earned_by(played(each(Night.all), pause_before)) == 3
}

test "hurrying costs the star for softness, and dawdling the one for speed" {
  expect goals_met(:harp, 600) == [:escape, :swiftly]
  expect goals_met(:harp, 2000) == [:escape, :softly]
  expect goals_met(:harp, 9000) == []
}
