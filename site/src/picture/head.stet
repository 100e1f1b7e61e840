// The giant's head. It's drawn upright around the origin, and then laid on the pillow.
import browser
import ../night { plain_force }
import ../sleep { calm_limit }
import ./body { head_center }
import ./colors
import ./pen { Pen, Point, disc, glow, line, oval, placed, shape }

const skin = "#e9b198"
const skin_shadow = "#cf8d7c"
const hair = "#c2602f"
const hair_shadow = "#96431f"

// `stirred` runs from 0 when he's fast asleep to 1 when he's awake. `shake` is the motion at his
// head, where 1 is about one plain step's.
pub data Mood { stirred: F64 = 0.0, shake: F64 = 0.0, seconds: F64 }

fn Mood.is_awake(self) -> Bool { @stirred >= 1.0 }

fn Mood.breath(self) -> F64 { (@seconds * 1.4).sin() }

pub fn paint(pen: Pen, mood: Mood) {
  center = head_center + Point { y: mood.shake * 4.0 }
  tilt = if mood.is_awake() { 0.45 } else { 0.9 - mood.stirred * 0.12 + mood.shake * 0.02 }
  placed(pen, center, radians: tilt, () => {
    for side in [-1.0, 1.0] { mirrored(pen, side, () => paint_ear(pen)) }
    oval(pen, skin, 0.0, 0.0, 108.0, 122.0)
    glow(pen, "235 70 60", mood.stirred * 0.6, 0.0, -10.0, 108.0)
    for side in [-1.0, 1.0] { mirrored(pen, side, () => paint_eye(pen, mood, side)) }
    paint_beard(pen, mood)
    paint_nose(pen)
    paint_nightcap(pen, mood)
    paint_rumble(pen, mood)
  })

  paint_snores(pen, mood)
}

fn mirrored(pen: Pen, side: F64, paint_half: fn()) {
  pen.save()
  pen.scale(side, 1)
  paint_half()
  pen.restore()
}

fn paint_ear(pen: Pen) {
  shape(pen, skin, "M98 -28 C112 -66 158 -58 154 -14 C151 16 136 44 116 44 C104 44 98 30 98 20 Z")
  line(pen, skin_shadow, 6.0, "M114 -20 C122 -44 144 -36 140 -12 C138 2 132 6 124 4 Q116 10 122 22")
}

// Arcs at his ear light up with the motion there, in red when it's enough to stir him.
fn paint_rumble(pen: Pen, mood: Mood) {
  loudness = mood.shake.abs() * F64(plain_force) / F64(calm_limit)
  color = if loudness > 1.0 { colors.alarm } else { colors.calm }
  for ring in 0..3 {
    out = F64(ring)
    pen.global_alpha = (loudness - out * 0.7 - 0.3).clamp(0.0, 1.0)
    line(
      pen,
      color,
      5.0,
      "M{-166.0 - out * 13.0} {-26.0 - out * 9.0} q{-12.0 - out * 5.0} {24.0 + out * 9.0} 8 {48.0 + out * 18.0}",
    )
  }

  pen.global_alpha = 1
}

// The eye nearer the thief begins to open when he's more than half stirred.
fn paint_eye(pen: Pen, mood: Mood, side: F64) {
  peeking = if side < 0.0 { (mood.stirred - 0.5) * 1.2 } else { 0.0 }
  opening = if mood.is_awake() { 1.0 } else { peeking }
  glow(pen, "230 100 100", 0.5, 62.0, 22.0, 38.0)
  if opening > 0.0 {
    eye = "M22 -22 Q46 {-6.0 - opening * 52.0} 72 -22 Q46 0 22 -22"
    shape(pen, "#fffaf0", eye)
    pen.save()
    pen.clip(Path2D(eye))
    disc(pen, "#3f7d5c", 46.0 - side * 9.0, -23.0, 11.0)
    disc(pen, colors.ink, 46.0 - side * 10.0, -23.0, 6.0)
    pen.restore()
    line(pen, "#6b3a34", 4.0, eye)
  } else {
    line(pen, "#6b3a34", 5.0, "M22 -22 Q46 {-2.0 - mood.stirred * 20.0} 72 -22")
  }

  frown = mood.stirred * 22.0
  line(pen, hair, 15.0, "M20 {-58.0 + frown} Q50 {-68.0 + frown * 0.5} 80 {-46.0 - frown * 0.7}")
}

fn paint_beard(pen: Pen, mood: Mood) {
  shape(
    pen,
    hair,
    "M-106 4 C-130 50 -128 90 -104 112 C-108 146 -84 166 -62 168 C-52 196 -24 200 0 214 C24 200 52 196 62 168 C84 166 108 146 104 112 C128 90 130 50 106 4 C92 44 66 46 0 44 C-66 46 -92 44 -106 4 Z",
  )
  line(
    pen,
    hair_shadow,
    4.0,
    "M-96 70 Q-100 100 -82 118 M-66 116 Q-64 146 -44 160 M-22 142 Q-20 170 -4 188 M26 140 Q30 162 20 180 M66 116 Q66 140 52 156 M96 70 Q100 100 82 118",
  )

  gape = if mood.is_awake() { 36.0 } else { 13.0 + mood.breath() * 6.0 }
  oval(pen, "#d9837c", 0.0, 76.0 + gape * 0.6, 14.0 + gape * 0.8, gape + 6.0)
  oval(pen, "#451a26", 0.0, 74.0 + gape * 0.6, 9.0 + gape * 0.8, gape)
  for side in [-1.0, 1.0] {
    flutter = mood.breath() * 4.0
    mirrored(pen, side, () => {
      shape(
        pen,
        "#dd7c40",
        "M0 40 C30 26 62 44 72 60 Q84 68 96 {56.0 + flutter} C90 92 30 88 0 62 Z",
      )
    })
  }
}

fn paint_nose(pen: Pen) {
  oval(pen, skin_shadow, 0.0, 30.0, 40.0, 17.0)
  shape(pen, "#e89c88", "M-11 -26 C-12 -4 -30 4 -30 24 C-30 54 30 54 30 24 C30 4 12 -4 11 -26 Z")
  oval(pen, "rgb(255 235 220 / 0.55)", -10.0, 16.0, 8.0, 11.0)
}

fn paint_nightcap(pen: Pen, mood: Mood) {
  swing = mood.shake * 9.0
  shape(
    pen,
    "#2f7f7a",
    "M-102 -74 C-96 -170 0 -214 76 -184 C130 -162 166 -112 {178.0 + swing} -56 C150 -84 126 -104 98 -112 L102 -74 Z",
  )
  line(pen, "#22615f", 5.0, "M98 -112 Q74 -130 50 -134 M-40 -132 Q-16 -168 24 -176")
  line(pen, "#e9e7fb", 30.0, "M-98 -72 Q0 -122 98 -72")
  disc(pen, "#e9e7fb", 180.0 + swing, -48.0, 22.0)
}

// The snores thin out as he stirs.
fn paint_snores(pen: Pen, mood: Mood) {
  for letter in 0..3 {
    rise = (mood.seconds * 0.2 + F64(letter) / 3.0).floor_mod(1.0)
    opacity = min(rise * 5.0, 1.0) * (1.0 - rise) * (1.0 - mood.stirred)
    x = 1170.0 + rise * 90.0 + (rise * 8.0).sin() * 10.0
    placed(pen, Point { x, y: 225.0 - rise * 170.0 }, scale: 1.0 + rise * 1.5, () => {
      line(pen, "rgb(220 225 255 / {opacity})", 3.0, "M-6 -7 H6 L-6 7 H6")
    })
  }
}
