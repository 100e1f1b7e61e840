// The shape of the nightshirt at one moment. Each region's ringing spreads in rings from the
// thief's latest footfall there, so a step that cancels the ringing stops the rings too.
import ../coach { stillness }
import ../heist { Heist }
import ../ringing { Ringing }
import ../tremor { Region }
import ./body { Spot }
import ./footholds
import ./pen { Point, eased }

// A ripple's height is sampled at this many distances, this far apart.
const samples = 100
pub const sample_gap = 9.0

// The rings are seen from the side, so they look this much shorter than they are wide.
pub const flattening = 0.6

// How far one plain step sinks the cloth.
const sag = 21.0

// `heights` are in plain steps, going outward from the source.
pub data Ripple { source: Point, heights: List<F64> }

pub data Surface { ripples: List<Ripple> }

pub fn Surface.new(heist: Heist, time: Int) -> Surface {
  Surface { ripples: Region.all.filter_map(region => ripple_of(heist, region, time)) }
}

fn ripple_of(heist: Heist, region: Region, time: Int) -> Ripple? {
  latest = try heist.tremors.find_last_where(tremor => tremor.region == region)
  if heist.tremors[latest].strength(time) == 0 { return none }

  // The source slides over from the footfall before, so that the rings don't jump. The less of them
  // is left, the nearer to her it starts, so a step from stillness sinks the cloth right under her.
  stepped_at = heist.tremors[latest].at
  left_ringing = min(Ringing(heist.tremors[..latest], region, stepped_at).size / stillness, 1.0)
  before = heist.tremors[..latest].find_last_where(tremor => tremor.region == region) else latest
  from = footholds.spot_of(heist.route, before).at_rest()
  to = footholds.spot_of(heist.route, latest).at_rest()
  Ripple {
    source: to + (from - to) * left_ringing * (1.0 - eased(F64(time - stepped_at) / 250.0)),
    heights: List.filled_by(
      samples,
      sample => height(heist, region, time, F64(sample) * sample_gap),
    ),
  }
}

// A slow region makes wide rings, and a quick one makes narrow rings.
fn height(heist: Heist, region: Region, time: Int, distance: F64) -> F64 {
  ringing = Ringing(heist.tremors, region, time - (distance * 0.4).to_int_clamped())
  wavelength = F64(region.wobble) * 0.19
  rounded_distance = distance.hypot(25.0) - 25.0
  further_out = Ringing { ..ringing, phase: ringing.phase - rounded_distance / wavelength }
  further_out.swing() / (1.0 + distance / 230.0)
}

fn Ripple.height_at(self, point: Point) -> F64 {
  position = (point.x - @source.x).hypot((point.y - @source.y) / flattening) / sample_gap
  inner = position.floor().to_int_clamped(0, samples - 2)
  part = min(position - F64(inner), 1.0)
  @heights[inner] * (1.0 - part) + @heights[inner + 1] * part
}

// The cloth moves as freely on the way back as on the way out, so that the loot's weight shows.
// Below that it tightens, and is held still where it meets the mattress.
fn slack(depth: F64) -> F64 { min((1.0 - depth) / (1.0 - footholds.homeward_depth), 1.0) }

// Where a spot on the nightshirt is now. The cloth can only stretch so far.
pub fn Surface.point(self, spot: Spot) -> Point {
  rest = spot.at_rest()
  var total = 0.0
  for ripple in @ripples { total += ripple.height_at(rest) }
  rest + Point { y: sag * 3.0 * (total / 3.0).tanh() * slack(spot.depth) }
}
