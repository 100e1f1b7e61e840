import ../night { Night }
import ../rehearsal { pause_before }
import ../thieves { hoarded, pass_time, played_to }
import ./footholds

fn pose_at(heist: Heist, time: Int) -> Pose {
  points = List.filled_by(heist.route.size, step => footholds.spot_of(heist.route, step).at_rest())
  pose_of(heist, points, time)
}

test "if he wakes while she's on the rope, that's where she stays" {
  // The last three steps come all at once.
  var heist = played_to(:night(:harp), 28)
  for _ in 0..2 { heist.step() }
  pass_time(edit heist, climb_time)
  expect heist.stage == :woken and heist.time - heist.last_step_time() > 750
  expect pose_at(heist, heist.time).is_on_rope
  expect pose_at(heist, heist.time + 5000) == pose_at(heist, heist.time)
}

// Lets time pass, on past the end as the picture's does, and checks each tick's move. The quickest
// that she goes is in the stride at the turn.
fn follow(edit heist: Heist, milliseconds: Int) {
  start = heist.time
  for time in start..start + milliseconds by 10 {
    before = pose_at(heist, time).feet
    heist.tick()
    moved = pose_at(heist, time + 10).feet - before
    expect moved.x.hypot(moved.y) < 20.0
  }
}

test "between presses she never jumps from one place to another, however the night ends" {
  night = each(Night.all)
  (rushed, gap) = (each(0..=6), each(0, 150, 300))
  var heist = Heist(:night(night))
  for step, foothold in night.route() {
    is_rushed = step + rushed >= heist.route.size
    follow(edit heist, if is_rushed { gap } else { pause_before(foothold) })
    if heist.stage.is_over() { break }
    heist.step()
  }

  follow(edit heist, 2 * climb_time)
}

test "in the Hoard she stands at the rope until she climbs or steps, and doesn't jump for either" {
  var heist = hoarded(each(20, 44, 72, 102))
  follow(edit heist, each(150, 3000))
  expect pose_at(heist, heist.time).feet.x < 240.0 and not pose_at(heist, heist.time).is_on_rope
  is_climbing = each(true, false)
  if is_climbing { heist.climb() } else { heist.step() }
  follow(edit heist, 2 * climb_time)
  expect pose_at(heist, heist.time).is_on_rope == is_climbing
}
