// The dial over the thief's head. Its bead goes round once for each wobble of the region that
// she'll step on next.
import browser
import math { pi, tau }
import ../coach { Cue, Verdict, leeway }
import ../night { Foothold }
import ./colors
import ./pen { Area, Pen, Point, disc, eased, legible_size, line, placed, text_width, write }

const radius = 46.0

// A verdict shows for this many milliseconds.
const verdict_time = 1000.0

// All that a dial here can cover, along with a verdict on its left.
pub fn area(middle: Point) -> Area {
  rim = radius + 14.0
  Area {
    left: middle.x - 225.0,
    top: middle.y - rim,
    right: middle.x + rim,
    bottom: middle.y + rim,
  }
}

pub fn paint(pen: Pen, cue: Cue) {
  color = colors.of_region(cue.foothold.region)
  disc(pen, "rgb(12 13 32 / 0.9)", 0.0, 0.0, radius + 14.0)
  paint_arc(pen, "#3a3f73", 0.0, 0.5, 5.0)
  aim = cue.aim else {
    paint_still(pen, cue.foothold)
    return
  }

  paint_arc(pen, colors.alarm, 0.0, 0.12, 5.0)
  paint_arc(pen, colors.calm, aim, leeway, 18.0)

  // The hub grows with the ringing.
  disc(pen, color, 0.0, 0.0, min(cue.ringing.size * 12.0, 30.0))
  placed(pen, Point {}, radians: cue.ringing.phase * tau, () => {
    line(pen, color, 4.0, "M0 0 V{-radius}")
    disc(pen, colors.ink, 0.0, -radius, 11.0)
    disc(pen, "#ffffff", 0.0, -radius, 8.5)
  })
}

// While the bead is parked, a faint mark shows where to aim once a step has set it going.
fn paint_still(pen: Pen, foothold: Foothold) {
  pen.global_alpha = 0.45
  paint_arc(pen, colors.calm, 1.0 / F64(foothold.figure.beats), leeway, 18.0)
  pen.global_alpha = 1
  disc(pen, colors.muted, 0.0, -radius, 8.5)

  // In a small picture the word would run into the rim.
  if text_width(pen, 20.0, "still").hypot(legible_size(pen, 20.0)) / 2.0 > radius - 9.0 { return }
  write(pen, colors.of_region(foothold.region), 20.0, "still", 0.0, 0.0)
}

// `middle` and `spread` are phases, so 1 is all the way round, clockwise from the top.
fn paint_arc(pen: Pen, color: Str, middle: F64, spread: F64, thickness: F64) {
  pen.save()
  pen.line_cap = :butt
  pen.stroke_style = color
  pen.line_width = thickness
  pen.begin_path()
  pen.arc(0, 0, radius, (middle - spread) * tau - pi / 2.0, (middle + spread) * tau - pi / 2.0)
  pen.stroke()
  pen.restore()
}

// The verdict goes to the left of the dial, unless it has had to grow past the room that's there.
pub fn paint_verdict(pen: Pen, verdict: Verdict, age: Int, room_on_left: F64) {
  progress = F64(age) / verdict_time
  if progress >= 1.0 { return }

  pen.global_alpha = 1.0 - eased(progress * 2.0 - 1.0)
  color = if verdict.is_good { colors.calm } else { colors.alarm }
  growth = legible_size(pen, 22.0) / 22.0
  (gap, width) = (radius + 21.0, 130.0 * growth)
  side = if gap + width <= room_on_left { -1.0 } else { 1.0 }
  (x, y) = (side * (gap + width / 2.0), -eased(progress * 3.0) * 14.0)
  line(pen, "rgb(12 13 32 / 0.9)", 34.0 * growth, "M{x - 48.0 * growth} {y} h{96.0 * growth}")
  write(pen, color, 22.0, verdict.words, x, y)
  pen.global_alpha = 1
}
