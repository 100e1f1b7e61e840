// Short ways to paint the shapes that the pictures are made of.
import browser
import math { tau }

pub type Pen = CanvasRenderingContext2D

pub data Point { x: F64 = 0.0, y: F64 = 0.0 }
pub Point is vector

pub data Area { left: F64, top: F64, right: F64, bottom: F64 }

pub fn Area.overlaps(self, other: Area) -> Bool {
  @left < other.right and other.left < @right and @top < other.bottom and other.top < @bottom
}

// A canvas that's ready to paint, with its size in CSS pixels.
pub data Canvas { pen: Pen, width: F64, height: F64 }

// No word is set smaller than this many CSS pixels, however far its picture has shrunk.
const smallest_words = 10.0

// Beyond two pixels to one, a phone does more work for little that anyone can see.
fn pixel_density() -> F64 { min(window.device_pixel_ratio, 2.0) }

// Matches the canvas to the screen's pixels, and wipes it.
pub fn fresh_canvas(element: HTMLCanvasElement) -> Canvas? {
  pen = try element.get_context("2d")
  (width, height) = (F64(element.client_width), F64(element.client_height))
  if width == 0.0 or height == 0.0 { return none }

  density = pixel_density()
  columns = (width * density).round().to_int_clamped()
  rows = (height * density).round().to_int_clamped()
  if element.width != columns { element.width = columns }
  if element.height != rows { element.height = rows }
  pen.set_transform(density, 0, 0, density, 0, 0)
  pen.clear_rect(0, 0, width, height)
  pen.line_cap = :round
  pen.line_join = :round
  Canvas { pen, width, height }
}

// `path` is in SVG's notation.
pub fn shape(pen: Pen, color: Str, path: Str) {
  pen.fill_style = color
  pen.fill(Path2D(path))
}

pub fn line(pen: Pen, color: Str, width: F64, path: Str) {
  pen.stroke_style = color
  pen.line_width = width
  pen.stroke(Path2D(path))
}

pub fn box(pen: Pen, color: Str, x: F64, y: F64, width: F64, height: F64) {
  pen.fill_style = color
  pen.fill_rect(x, y, width, height)
}

pub fn oval(pen: Pen, color: Str, x: F64, y: F64, across: F64, down: F64) {
  pen.fill_style = color
  pen.begin_path()
  pen.ellipse(x, y, across, down, 0, 0, tau)
  pen.fill()
}

pub fn disc(pen: Pen, color: Str, x: F64, y: F64, radius: F64) {
  oval(pen, color, x, y, radius, radius)
}

// `rgb` is three numbers, as in "255 200 120".
pub fn glow(pen: Pen, rgb: Str, opacity: F64, x: F64, y: F64, radius: F64) {
  light = pen.create_radial_gradient(x, y, 0, x, y, radius)
  light.add_color_stop(0, "rgb({rgb} / {opacity})")
  light.add_color_stop(0.4, "rgb({rgb} / {opacity * 0.35})")
  light.add_color_stop(1, "rgb({rgb} / 0)")
  pen.fill_style = light
  pen.fill_rect(x - radius, y - radius, radius * 2.0, radius * 2.0)
}

pub fn fill_downward(pen: Pen, top_color: Str, top: F64, bottom_color: Str, bottom: F64) {
  shade = pen.create_linear_gradient(0, top, 0, bottom)
  shade.add_color_stop(0, top_color)
  shade.add_color_stop(1, bottom_color)
  pen.fill_style = shade
}

pub fn begin_through(pen: Pen, points: [Point]) {
  pen.begin_path()
  for point in points { pen.line_to(point.x, point.y) }
}

pub fn line_through(pen: Pen, color: Str, width: F64, points: [Point]) {
  begin_through(pen, points)
  pen.stroke_style = color
  pen.line_width = width
  pen.stroke()
}

// The size at which words are really set, in the pen's own units, when this size is asked for.
pub fn legible_size(pen: Pen, size: F64) -> F64 {
  transform = pen.get_transform()
  max(size, (smallest_words * pixel_density() / transform.a.hypot(transform.b)).ceil())
}

fn set_font(pen: Pen, size: F64) {
  pen.font = "600 {legible_size(pen, size)}px system-ui, sans-serif"
}

pub fn text_width(pen: Pen, size: F64, text: Str) -> F64 {
  set_font(pen, size)
  pen.measure_text(text).width
}

// Writes text that's centered on the point. It may come out larger than `size`, so that it's
// legible.
pub fn write(pen: Pen, color: Str, size: F64, text: Str, x: F64, y: F64) {
  set_font(pen, size)
  pen.text_align = :center
  pen.text_baseline = :middle
  pen.fill_style = color
  pen.fill_text(text, x, y)
}

// Paints with the origin moved to `at`, and then puts the pen back as it was.
pub fn placed(pen: Pen, at: Point, paint: fn(), radians: F64 = 0.0, scale: F64 = 1.0) {
  pen.save()
  pen.translate(at.x, at.y)
  pen.rotate(radians)
  pen.scale(scale, scale)
  paint()
  pen.restore()
}

// Goes gently from 0 to 1 as `progress` does, and stays there outside that range.
pub fn eased(progress: F64) -> F64 {
  part = progress.clamp(0.0, 1.0)
  part * part * (3.0 - 2.0 * part)
}
