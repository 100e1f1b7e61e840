// The thief, and the rope that she comes and goes by.
import browser
import math { pi }
import ../heist { Heist, climb_time }
import ./colors
import ./loot
import ./pen { Area, Pen, Point, disc, eased, line, oval, placed, shape }
import ./swag

const rope_end = Point { x: 165.0, y: 335.0 }

// A step counts from the instant of the press, so she catches up with it very quickly.
const stride_time = 140.0

// She rests on the last foothold for this long before she leaps for the rope.
const leap_delay = 450.0
const leap_time = 300.0

// `stride` rises from 0 to 1 and falls again in the course of a step.
pub data Pose { feet: Point, stride: F64 = 0.0, is_on_rope: Bool = false }

// All that she and her loot can cover.
pub fn Pose.area(self) -> Area {
  Area { left: @feet.x - 55.0, top: @feet.y - 90.0, right: @feet.x + 55.0, bottom: @feet.y + 10.0 }
}

// `points` has the place of each foothold on the route.
pub fn pose_of(heist: Heist, points: [Point], time: Int) -> Pose {
  steps = heist.steps_taken()
  if steps == 0 { return Pose { feet: rope_end, is_on_rope: true } }

  here = points[steps - 1]
  since_step = F64(time - heist.last_step_time())

  // If he wakes after she has leaped, she stops where she is, or as soon as she has the rope.
  if heist.climb_start is some(start) and F64(heist.time - start) > leap_delay {
    since_leap = F64(heist.time - start) - leap_delay
    return climbing_pose(here, min(F64(time - start) - leap_delay, max(since_leap, leap_time)))
  }

  hop(if steps == 1 { rope_end } else { points[steps - 2] }, here, since_step / stride_time)
}

fn hop(from: Point, to: Point, progress: F64) -> Pose {
  stride = (pi * min(progress, 1.0)).sin()
  Pose { feet: from + (to - from) * eased(progress) - Point { y: stride * 9.0 }, stride }
}

fn climbing_pose(from: Point, elapsed: F64) -> Pose {
  if elapsed < leap_time { return hop(from, rope_end, elapsed / leap_time) }

  progress = (elapsed - leap_time) / (F64(climb_time) - leap_delay - leap_time)
  feet = rope_end - Point { y: 190.0 * eased(progress) }
  Pose { feet, stride: (min(progress, 1.0) * pi * 5.0).sin().abs(), is_on_rope: true }
}

pub fn paint_rope(pen: Pen) {
  rope = "M{rope_end.x} -1500 V{rope_end.y}"
  line(pen, "#b99467", 4.0, rope)
  disc(pen, "#b99467", rope_end.x, rope_end.y + 3.0, 6.0)
}

pub fn paint(pen: Pen, heist: Heist, pose: Pose, seconds: F64) {
  placed(pen, pose.feet, () => {
    if heist.has_loot() { pen.scale(-1, 1) }
    if pose.is_on_rope { pen.translate(-9, 0) }
    match heist.choice {
      :night(night) => if heist.has_loot() {
        placed(pen, Point { x: -22.0, y: -52.0 }, () => loot.paint(pen, night), radians: -0.4)
      }
      :hoard => swag.paint(pen, heist.treasures_in_sack())
    }

    paint_limbs(pen, pose)
    paint_body(pen, (seconds * 4.0).sin() * 3.0)
    paint_face(pen, is_alarmed: heist.stage == :woken)
  })
}

// A pale edge keeps her dark clothes from getting lost against the wall.
fn paint_limbs(pen: Pen, pose: Pose) {
  reach = pose.stride * 10.0
  legs = if pose.is_on_rope {
    "M-3 -26 L8 {-18.0 - reach} L8 {-2.0 - reach} M-5 -26 L-2 -12 L8 -1"
  } else {
    "M-3 -26 L{1.0 - reach} -13 L{-4.0 - reach} -2 h5 M0 -26 L13 -22 L{10.0 + reach} -10 l5 3"
  }

  arms = if pose.is_on_rope { "M2 -44 L12 -50 L9 -64" } else { "M3 -43 L14 -38 L22 -46 l4 3" }
  line(pen, "#c9cdf5", 8.0, "{legs} {arms}")
  line(pen, colors.ink, 5.5, "{legs} {arms}")
}

fn paint_body(pen: Pen, flutter: F64) {
  tunic = "M-4 -51 C-14 -44 -14 -32 -14 -22 Q-2 -18 8 -24 C9 -34 10 -44 7 -50 Z"
  line(pen, "#c9cdf5", 2.5, tunic)
  shape(pen, colors.ink, tunic)
  line(pen, "#f3efff", 2.5, "M-10 -41 L7 -42 M-12 -34 L7 -35 M-12 -27 L6 -28")
  line(pen, "#ff5d5d", 6.0, "M8 -49 L-4 -50 Q-14 {-54.0 + flutter} -27 {-47.0 - flutter}")
}

fn paint_face(pen: Pen, is_alarmed: Bool) {
  disc(pen, "#f6cba9", 4.0, -62.0, 11.5)
  shape(pen, "#f6cba9", "M13 -64 L21 -59 L13 -57 Z")
  line(pen, colors.ink, 7.0, "M-5 -63 H13")
  oval(pen, "#ffffff", 9.0, -63.0, 3.0, if is_alarmed { 5.0 } else { 2.2 })
  disc(pen, colors.ink, 10.0, -63.0, 1.3)
  shape(pen, "#ff5d5d", "M-9 -66 C-12 -76 -16 -78 -20 -79 C-6 -86 14 -80 16 -68 Z")
}
