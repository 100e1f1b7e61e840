// The candle on the wall, which is the thief's time limit.
import browser
import ./pen { Pen, Point, box, glow, line, oval, placed, shape }

// `left` runs from 1 for a new candle down to 0.
pub fn paint(pen: Pen, left: F64, seconds: F64) {
  placed(pen, Point { x: 1060.0, y: 170.0 }, () => {
    top = -8.0 - left * 68.0
    if left > 0.0 { paint_flame(pen, top, seconds) }
    box(pen, "#f3e3bd", -10.0, top, 20.0, -top)
    box(pen, "#d9c298", 4.0, top, 6.0, -top)
    line(pen, "#2a2036", 2.0, "M0 {top} v-7")
    shape(pen, "#b98a45", "M-30 -4 H30 Q26 8 6 10 V22 H-6 V10 Q-26 8 -30 -4 Z")
    line(pen, "#573a48", 9.0, "M-44 26 H44")
  })
}

fn paint_flame(pen: Pen, top: F64, seconds: F64) {
  flicker = (seconds * 9.0).sin() * (seconds * 5.3).sin()
  glow(pen, "255 190 92", 0.42 + flicker * 0.02, 0.0, top - 18.0, 190.0)
  shape(
    pen,
    "#ffbe5c",
    "M0 {top - 3.0} c-16 -6 -6 -22 {flicker * 3.0} -34 C8 {top - 24.0} 16 {top - 9.0} 0 {top - 3.0}",
  )
  oval(pen, "#fff7d6", 0.0, top - 12.0, 4.0, 7.0)
}
