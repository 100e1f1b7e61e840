// The main picture, painted from the back to the front.
import browser
import ../coach
import ../heist { Heist, candle_time }
import ../night { plain_force }
import ../sleep { waking_point }
import ../tremor { motion_at_ear }
import ./body { Spot, head_center }
import ./camera { Camera }
import ./candle
import ./dial
import ./footholds
import ./head { Mood }
import ./loot
import ./nightshirt
import ./pen { Area, Pen, Point, Canvas, placed }
import ./portrait
import ./ripples { Surface }
import ./room
import ./thief { Pose }

const leftmost_dial = 232.0

// `time` is the heist's own, except that it runs on after the end so that the ripples can die away.
// `seconds` is how long the page has been open, for whatever moves by itself.
pub data Shot { heist: Heist, time: Int, seconds: F64 }

// How far across the scene a narrow window should be looking.
pub fn Shot.subject_x(self) -> F64 {
  if @heist.stage == :woken { return head_center.x }
  footholds.spot_of(@heist.route, max(@heist.steps_taken() - 1, 0)).x
}

fn Shot.mood(self) -> Mood {
  Mood {
    stirred: F64(@heist.stir) / F64(waking_point),
    shake: F64(motion_at_ear(@heist.tremors, @time)) / F64(plain_force),
    seconds: @seconds,
  }
}

// `card` is the part of the canvas that a card lies over.
pub fn paint(canvas: Canvas, shot: Shot, camera_x: F64, card: Area?) {
  (pen, heist) = (canvas.pen, shot.heist)
  camera = Camera(canvas.width, canvas.height, camera_x)
  pen.translate(camera.offset.x, camera.offset.y)
  pen.scale(camera.scale, camera.scale)
  covered = card.map(area => camera.sees(area))

  room.paint_behind(pen, shot.seconds)
  candle.paint(pen, F64(heist.candle_left()) / F64(candle_time), shot.seconds)
  surface = Surface(heist, shot.time)
  nightshirt.paint(pen, surface)
  room.paint_in_front(pen, covered)
  nightshirt.paint_arm(pen)
  head.paint(pen, shot.mood())
  paint_prize(pen, heist, surface)

  points =
    List.filled_by(heist.route.size, index => surface.point(footholds.spot_of(heist.route, index)))
  footholds.paint(pen, heist, points)
  thief.paint_rope(pen)
  pose = thief.pose_of(heist, points, shot.time)
  thief.paint(pen, heist, pose, shot.seconds)
  paint_guidance(pen, shot, pose)
  if heist.stage == :benighted { room.darken(pen, F64(shot.time - heist.time) / 900.0) }

  view = camera.sees(Area { left: 0.0, top: 0.0, right: canvas.width, bottom: canvas.height })
  if portrait_frame(view, pose, covered) is some(frame) { portrait.paint(pen, frame, shot.mood()) }
}

fn portrait_frame(view: Area, pose: Pose, card: Area?) -> Area? {
  var taken: List<Area> = [pose.area(), dial.area(dial_middle(pose))]
  if card is some(area) { taken.push(area) }
  portrait.place(view, taken)
}

// The dial follows the thief along, but doesn't bob with her, so that it's easy to read.
fn dial_middle(pose: Pose) -> Point {
  Spot { x: max(pose.feet.x, leftmost_dial), depth: 0.0 }.at_rest() - Point { y: 145.0 }
}

fn paint_guidance(pen: Pen, shot: Shot, pose: Pose) {
  heist = shot.heist
  placed(pen, dial_middle(pose), () => {
    if coach.next_cue(heist) is some(cue) and cue.foothold.night.has_dial() { dial.paint(pen, cue) }
    if coach.last_verdict(heist) is some(verdict) {
      // This goes by her foothold, so that the verdict doesn't change sides in midstride.
      room_on_left = max(footholds.spot_of(heist.route, heist.steps_taken() - 1).x, leftmost_dial)
      dial.paint_verdict(pen, verdict, shot.time - heist.last_step_time(), room_on_left)
    }
  })
}

fn paint_prize(pen: Pen, heist: Heist, surface: Surface) {
  trip = footholds.trip_shown(heist)
  if heist.steps_taken() >= trip.treasure_step() { return }

  at = surface.point(Spot { x: 985.0, depth: 0.0 }) - Point { y: 16.0 }
  placed(pen, at, () => loot.paint(pen, trip.night), radians: 0.2)
}
