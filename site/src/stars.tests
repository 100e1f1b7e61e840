import ./rehearsal { pause_before }
import ./thieves { pass_time, pause_in_time, play_to, played, played_to }

fn with_rests(night: Night, rest: Int) -> Heist {
  played(night, foothold => pause_in_time(foothold, rest))
}

fn goals_met(night: Night, rest: Int) -> List<Goal> {
  heist = with_rests(night, rest)
  Goal.all.filter(goal => goal.is_met(heist))
}

test "every night's three stars can be earned at once" {
  expect earned_by(played(each(Night.all), pause_before)) == 3
}

test "hurrying costs the star for softness, and dawdling the one for speed" {
  expect goals_met(:harp, 600) == [:escape, :swiftly]
  expect goals_met(:harp, 2000) == [:escape, :softly]
  expect goals_met(:harp, 9000) == []
}

test "the star for softness is given at 40%, and not at 41%" {
  // These two peak at 40.97% and 41.01%.
  (soft, loud) = (with_rests(:spoon, 50), with_rests(:moon, 590))
  expect percent_awake(soft.worst_stir) == 40 and earned_by(soft) == 3
  expect percent_awake(loud.worst_stir) == 41 and earned_by(loud) == 2
  expect not Goal.softly.is_met(loud)
}

// The rehearsed steps, with the rest before the last figure drawn out to end at this time.
fn finished_at(night: Night, time: Int) -> Heist {
  spare = time - played(night, pause_before).last_step_time()
  route = night.route()
  var heist = played_to(:night(night), route.size - route[route.size - 1].figure.size)
  pass_time(edit heist, spare)
  play_to(edit heist, route.size)
  pass_time(edit heist, 2000)
  heist
}

test "the star for speed is given exactly on par, and not a tick later" {
  (night, par) = each(
    (Night.spoon, 19_000),
    (Night.egg, 20_000),
    (Night.purse, 25_000),
    (Night.harp, 23_000),
    (Night.moon, 27_000),
  )
  expect Goal.swiftly.is_met(finished_at(night, par))
  late = finished_at(night, par + 10)
  expect late.stage == :escaped and not Goal.swiftly.is_met(late)
}
