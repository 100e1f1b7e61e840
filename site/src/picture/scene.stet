// The main picture, painted from the back to the front.
import browser
import ../heist { Heist }
import ../sleep { waking_point }
import ./body { head_center }
import ./camera { Camera }
import ./footholds
import ./head { Mood }
import ./loot
import ./nightshirt
import ./pen { Pen, Point, Sheet, placed }
import ./room
import ./thief

// `time` is the heist's own, except that it runs on after the end so that the ripples can die away.
// `seconds` is how long the page has been open, for whatever moves by itself.
pub data Shot { heist: Heist, time: Int, seconds: F64 }

// How far across the scene a narrow window should be looking.
pub fn Shot.focus(self) -> F64 {
  if @heist.stage == :woken or (@heist.stage == :waiting and @seconds < 1.5) {
    return head_center.x
  }

  footholds.spot_of(@heist.route, max(@heist.steps_taken() - 1, 0)).x
}

pub fn paint(sheet: Sheet, shot: Shot, focus: F64) {
  (pen, heist) = (sheet.pen, shot.heist)
  camera = Camera(sheet.width, sheet.height, focus)
  pen.translate(camera.offset.x, camera.offset.y)
  pen.scale(camera.scale, camera.scale)

  room.paint_behind(pen, shot.seconds)
  nightshirt.paint(pen)
  room.paint_in_front(pen)
  nightshirt.paint_arm(pen)
  head.paint(pen, Mood { stirred: F64(heist.stir) / F64(waking_point), seconds: shot.seconds })
  if not heist.has_loot() { paint_prize(pen, shot) }

  points =
    List.filled_by(heist.route.size, index => footholds.spot_of(heist.route, index).at_rest())
  footholds.paint(pen, heist, points)
  thief.paint_rope(pen)
  thief.paint(pen, heist, thief.pose_of(heist, points, shot.time), shot.seconds)
}

fn paint_prize(pen: Pen, shot: Shot) {
  placed(pen, Point { x: 992.0, y: 362.0 }, () => loot.paint(pen, shot.heist.night), turn: 0.2)
}
