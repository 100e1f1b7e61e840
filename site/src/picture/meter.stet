// The meter, whose needle swings with the motion at the giant's head.
import browser
import math { pi }
import ../sleep { calm_limit }
import ./colors
import ./pen { Pen, Point, Canvas, disc, line, placed }

// The needle hits its stop at this much motion, which is this many radians from upright.
const full_scale = 2000
const full_angle = 1.0

// The meter is drawn this big, and then scaled to fit.
const width = 200.0
const height = 120.0
const radius = 100.0

fn needle_angle(motion: Int) -> F64 {
  F64(motion.clamp(-full_scale, full_scale)) / F64(full_scale) * full_angle
}

pub fn paint(canvas: Canvas, motion: Int) {
  pen = canvas.pen
  scale = min(canvas.width / width, canvas.height / height)
  pivot = Point { x: canvas.width / 2.0, y: canvas.height - 10.0 * scale }
  placed(pen, pivot, scale: scale, () => {
    paint_face(pen)
    color = if motion.abs() > calm_limit { colors.alarm } else { colors.moonlight }
    pen.rotate(needle_angle(motion))
    line(pen, colors.ink, 8.0, "M0 0 V{-radius - 4.0}")
    line(pen, color, 4.0, "M0 0 V{-radius - 4.0}")
    disc(pen, color, 0.0, 0.0, 7.0)
  })
}

fn paint_face(pen: Pen) {
  paint_band(pen, "rgb(255 107 107 / 0.08)", full_scale, radius / 2.0, radius)
  paint_band(pen, "#1f3c49", calm_limit, radius / 2.0, radius)
  paint_band(pen, colors.alarm, full_scale, radius - 4.0, 12.0)
  paint_band(pen, colors.calm, calm_limit, radius - 4.0, 13.0)
  for mark in -8..=8 {
    angle = needle_angle(mark * full_scale / 8)
    placed(
      pen,
      Point {},
      () => line(pen, colors.muted, 1.2, "M0 {16.0 - radius} v6"),
      radians: angle,
    )
  }
}

// Paints an arc over all the readings up to `limit`, on both sides of upright.
fn paint_band(pen: Pen, color: Str, limit: Int, distance: F64, thickness: F64) {
  pen.save()
  pen.line_cap = :butt
  pen.stroke_style = color
  pen.line_width = thickness
  pen.begin_path()
  pen.arc(0, 0, distance, needle_angle(-limit) - pi / 2.0, needle_angle(limit) - pi / 2.0)
  pen.stroke()
  pen.restore()
}
