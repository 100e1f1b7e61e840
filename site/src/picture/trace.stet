// The trace: a faint line for each tremor as it reached his head, and a bold one for their sum,
// which is what the meter read.
import browser
import ../heist { Heist }
import ../sleep { calm_limit }
import ../tremor { Tremor, motion_at_ear, wobbles_to_fade }
import ./colors
import ./pen { Pen, Point, Canvas, box, disc, eased, line, line_through }

const full_scale = 1800

// On the way out, the paper has room for this many milliseconds.
const short_length = 8000

// The line stops this far short of the paper's end.
const margin = 400

// The strip along the bottom has a mark for each step of the trip.
const strip_height = 8.0

// The stretch of time that shows, and the size at which it does.
data Paper { from: Int, to: Int, width: F64, height: F64 }

// The inset leaves room for the pen at the very start.
fn Paper.x(self, time: Int) -> F64 { 4.0 + F64(time - @from) / F64(@to - @from) * (@width - 4.0) }

fn Paper.y(self, motion: Int) -> F64 {
  @height / 2.0 * (1.0 + F64(motion.clamp(-full_scale, full_scale)) / F64(full_scale))
}

// Samples a motion at about every other pixel. The samples keep to the same times from one frame to
// the next, or the lines would shimmer.
fn Paper.plot(self, from: Int, to: Int, motion: fn(Int) -> Int) -> List<Point> {
  gap = if @to - @from > 2 * short_length { 40 } else { 20 }
  var points = List<Point>()
  for sample in max(from, @from) / gap..=to.ceil_div(gap) {
    time = min(sample * gap, to)
    points.push(Point { x: @x(time), y: @y(motion(time)) })
  }

  points
}

pub fn shows_whole_trip(heist: Heist) -> Bool { heist.has_loot() or heist.stage.is_over() }

// The stretch of time that shows. It scrolls on the way out, and unrolls to the start of the trip
// when she takes the loot.
fn times_shown(heist: Heist) -> (Int, Int) {
  trip = heist.trip()
  start = if heist.stage == :waiting { 0 } else { heist.tremors[trip.start].at }
  to = max(heist.time + margin, start + short_length)
  if heist.stage.is_over() { return (start, to) }
  if not heist.has_loot() { return (to - short_length, to) }

  since_loot = heist.time - heist.tremors[trip.treasure_step() - 1].at
  rolled_up = F64(to - short_length - start) * (1.0 - eased(F64(since_loot) / 600.0))
  (start + rolled_up.to_int_clamped(), to)
}

pub fn paint(canvas: Canvas, heist: Heist) {
  // Every tremor is painted, once, up to the present moment.
  claim paint_tremor.calls.size == heist.tremors.size
  claim before paint_tremor(_, _, tremor, now) {
    tremor == heist.tremors[paint_tremor.calls.size] and now == heist.time
  }

  pen = canvas.pen
  (from, to) = times_shown(heist)
  paper = Paper { from, to, width: canvas.width, height: canvas.height - strip_height }
  (top, bottom) = (paper.y(-calm_limit), paper.y(calm_limit))
  box(pen, "#1f3c49", 0.0, top, paper.width, bottom - top)
  for tremor in heist.tremors { paint_tremor(pen, paper, tremor, heist.time) }
  for tremor in heist.tremors[heist.trip().start..] { paint_mark(pen, paper, tremor) }

  // Most of the Hoard's tremors can have died away before the paper begins.
  felt = heist.tremors.filter(tremor => fading_time(tremor) > from)

  // The sum is red all along, and then white wherever it's within the calm band.
  sum = paper.plot(0, heist.time, time => motion_at_ear(felt, time))
  line_through(pen, colors.alarm, 2.5, sum)
  pen.save()
  pen.clip(Path2D("M0 {top} H{paper.width} V{bottom} H0 Z"))
  line_through(pen, colors.moonlight, 2.7, sum)
  pen.restore()
  disc(pen, colors.moonlight, paper.x(heist.time), paper.y(heist.meter()), 4.0)
}

// When the last of the tremor gets to his head.
fn fading_time(tremor: Tremor) -> Int {
  tremor.at + tremor.region.lag + tremor.region.wobble * wobbles_to_fade
}

fn paint_mark(pen: Pen, paper: Paper, tremor: Tremor) {
  line(pen, colors.of_region(tremor.region), 4.0, "M{paper.x(tremor.at)} {paper.height + 2.0} v4")
}

fn paint_tremor(pen: Pen, paper: Paper, tremor: Tremor, now: Int) {
  color = colors.of_region(tremor.region)
  arrival = tremor.at + tremor.region.lag
  end = min(fading_time(tremor), now)
  if end <= max(arrival, paper.from) { return }

  pen.global_alpha = 0.4
  line_through(pen, color, 1.0, paper.plot(arrival, end, time => tremor.at_ear(time)))
  pen.global_alpha = 1
}
