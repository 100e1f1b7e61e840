import ../night { Night }
import ../rehearsal { pause_before }
import ../thieves { pass_time }
import ./footholds

fn pose_at(heist: Heist, time: Int) -> Pose {
  points = List.filled_by(heist.route.size, step => footholds.spot_of(heist.route, step).at_rest())
  pose_of(heist, points, time)
}

test "if he wakes while she's on the rope, that's where she stays" {
  // The last three steps come all at once.
  var heist = Heist(:harp)
  for step, foothold in heist.night.route() {
    if step < 28 { pass_time(edit heist, pause_before(foothold)) }
    heist.step()
  }

  pass_time(edit heist, climb_time)
  expect heist.stage == :woken and heist.time - heist.last_step_time() > 750
  expect pose_at(heist, heist.time).is_on_rope
  expect pose_at(heist, heist.time + 5000) == pose_at(heist, heist.time)
}
