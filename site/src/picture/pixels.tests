// Ways for a test to read the scene back from its pixels.
import math { tau }
import test_tabs { BrowserTab, TestColor, css }
import ../night { Foothold }
import ./body { Spot }
import ./camera { Camera }
import ./footholds
import ./pen { Point }

// `x` and `y` are pixels from the picture's corner.
pub fn scene_pixel(tab: BrowserTab, x: F64, y: F64) -> TestColor {
  tab.color_at(css("#scene"), x, y)
}

// The camera in a wide window, or in a narrow one while the thief is on the belly.
pub fn camera_in(tab: BrowserTab) -> Camera {
  box = tab.bounding_box(css("#scene"))
  Camera(box.width, box.height, 0.0)
}

// Where a point of the scene appears, in pixels from the picture's corner.
pub fn on_screen(camera: Camera, point: Point) -> Point { camera.offset + point * camera.scale }

pub fn color_of(tab: BrowserTab, point: Point) -> TestColor {
  at = on_screen(camera_in(tab), point)
  scene_pixel(tab, at.x, at.y)
}

// Where the middle of the dial should be while she's on this foothold, worked out afresh.
pub fn dial_over(route: [Foothold], step: Int) -> Point {
  x = max(footholds.spot_of(route, step).x, 232.0)
  Spot { x, depth: 0.0 }.at_rest() - Point { y: 145.0 }
}

// The color this far round the dial whose middle is here, by default on its rim.
pub fn dial_color(tab: BrowserTab, middle: Point, phase: F64, distance: F64 = 46.0) -> TestColor {
  color_of(tab, middle + Point { x: (phase * tau).sin(), y: -(phase * tau).cos() } * distance)
}
