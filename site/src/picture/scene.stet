// The main picture, painted from the back to the front.
import browser
import ./body { scene_height, scene_width }
import ./head { Mood }
import ./nightshirt
import ./pen { Sheet }
import ./room

pub fn paint(sheet: Sheet, seconds: F64) {
  pen = sheet.pen
  scale = min(sheet.width / scene_width, sheet.height / 600.0)
  pen.translate(sheet.width / 2.0, sheet.height)
  pen.scale(scale, scale)
  pen.translate(-scene_width / 2.0, -scene_height)

  room.paint_behind(pen, seconds)
  nightshirt.paint(pen)
  room.paint_in_front(pen)
  nightshirt.paint_arm(pen)
  head.paint(pen, Mood { seconds })
}
