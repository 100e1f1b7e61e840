// Which part of the scene shows. A wide window gets all of it, and a narrow one follows the thief.
import ./body { scene_height, scene_width }
import ./pen { Area, Point }

const narrowest_view = 560.0

// A point of the scene appears at `offset + point * scale`.
pub data Camera { offset: Point, scale: F64 }

// `subject_x` is how far across the scene it should look, as near as the scene's edges allow.
pub fn Camera.new(width: F64, height: F64, subject_x: F64) -> Camera {
  view_width = if width > height * 1.4 { scene_width } else { narrowest_view }
  scale = min(width / view_width, height / (scene_height - 50.0))
  half = min(width / scale, scene_width) / 2.0
  middle = subject_x.clamp(half, scene_width - half)
  Camera {
    offset: Point { x: width / 2.0 - middle * scale, y: height - scene_height * scale },
    scale,
  }
}

// The part of the scene that appears in this part of the canvas.
pub fn Camera.sees(self, area: Area) -> Area {
  Area {
    left: (area.left - @offset.x) / @scale,
    top: (area.top - @offset.y) / @scale,
    right: (area.right - @offset.x) / @scale,
    bottom: (area.bottom - @offset.y) / @scale,
  }
}
