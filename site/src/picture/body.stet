// Where things are on the giant. The scene is 1400 units wide, with y pointing down.
import ../tremor { Region }
import ./pen { Point }

pub const scene_width = 1400.0
pub const scene_height = 640.0
pub const mattress_top = 565.0
pub const bedside_top = 594.0

pub const head_center = Point { x: 1185.0, y: 385.0 }

// A place on the nightshirt. `depth` runs from 0 on his skyline to 1 down at the mattress.
pub data Spot { x: F64, depth: F64 }

pub table span(region: Region) -> (F64, F64) {
  :belly      => (180.0, 520.0)
  :ribs       => (520.0, 790.0)
  :collarbone => (790.0, 980.0)
}

fn mound(x: F64, middle: F64, width: F64, height: F64) -> F64 {
  height * (-((x - middle) / width).powi(2)).exp()
}

// Where the spot is while he's perfectly still.
pub fn Spot.at_rest(self) -> Point {
  belly = mound(@x, 340.0, 200.0, 140.0)
  chest = mound(@x, 700.0, 180.0, 98.0)
  shoulder = mound(@x, 960.0, 130.0, 45.0)
  skyline = 425.0 - belly - chest - shoulder
  Point { x: @x, y: skyline + (mattress_top - skyline) * @depth }
}
