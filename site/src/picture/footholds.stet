// Where the footholds are on the nightshirt, and the patches and buttons that mark them.
import browser
import ../heist { Heist }
import ../night { Foothold, Trip }
import ./body { Spot, span }
import ./colors
import ./pen { Pen, Point, disc, line_through, oval }

// The way out runs along his skyline, and the way back is lower down his side.
const outward_depth = 0.09
pub const homeward_depth = 0.48

// The footholds of one figure sit closer to each other than to their neighbors.
fn gap_before(foothold: Foothold) -> F64 {
  if foothold.place == 0 { 1.6 } else { 1.0 }
}

pub fn spot_of(route: [Foothold], index: Int) -> Spot {
  foothold = route[index]
  var before = 0.0, whole = 0.0
  for position, other in route {
    if other.night != foothold.night
        or other.region != foothold.region
        or other.way != foothold.way {
      continue
    }

    whole += gap_before(other)
    if position <= index { before += gap_before(other) }
  }

  (left, right) = span(foothold.region)
  along = (right - left) * (before - 0.8) / whole
  match foothold.way {
    :out => Spot { x: left + along, depth: outward_depth }
    :back => Spot { x: right - along, depth: homeward_depth }
  }
}

// The trip whose footholds and treasure show. From the rope, that's the next one.
pub fn trip_shown(heist: Heist) -> Trip {
  Trip(heist.route, min(heist.steps_taken(), heist.route.size - 1))
}

// `points` has the place of each foothold on the route.
pub fn paint(pen: Pen, heist: Heist, points: [Point]) {
  trip = trip_shown(heist)
  for index in trip.start..trip.end() {
    pen.global_alpha = opacity(heist, trip, index)
    if heist.route[index].place > 0 {
      line_through(pen, colors.ink, 3.0, points[index - 1..index + 1])
    }
  }

  for index in trip.start..trip.end() {
    pen.global_alpha = opacity(heist, trip, index)
    is_next = index == heist.steps_taken() and heist.climb_start is none
    paint_foothold(pen, heist.route[index], points[index], is_next)
  }

  pen.global_alpha = 1
}

// The footholds that she has used are faint, and so is the way back until she needs it.
fn opacity(heist: Heist, trip: Trip, index: Int) -> F64 {
  is_later = heist.route[index].way == :back and heist.steps_taken() < trip.treasure_step()
  if is_later or index + 1 < heist.steps_taken() { 0.3 } else { 1.0 }
}

fn paint_foothold(pen: Pen, foothold: Foothold, at: Point, is_next: Bool) {
  size = if foothold.is_button() { 19.0 } else { 13.0 }
  if is_next {
    oval(pen, "#ffffff", at.x, at.y, size + 7.0, size * 0.55 + 6.0)
  }

  oval(pen, colors.ink, at.x, at.y + 1.0, size + 2.5, size * 0.55 + 3.0)
  oval(pen, colors.of_region(foothold.region), at.x, at.y, size, size * 0.55)
  if not foothold.is_button() { return }

  oval(pen, "rgb(20 22 46 / 0.25)", at.x, at.y, 13.0, 7.0)
  for (across, down) in [(-5.0, -2.5), (5.0, -2.5), (-5.0, 2.5), (5.0, 2.5)] {
    disc(pen, colors.ink, at.x + across, at.y + down, 1.8)
  }
}
