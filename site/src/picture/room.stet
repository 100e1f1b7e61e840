// The bedroom: the wall and window behind the giant, and the bed around him.
import browser
import ../tremor { Region }
import ../words
import ./body { bedside_top, mattress_top, scene_height, span }
import ./colors
import ./pen {
  Area, Pen, Point, box, disc, eased, fill_downward, glow, legible_size, line, placed, shape,
  text_width, write,
}

// The room goes on past the scene, to fill a window of any shape.
const far_left = -1500.0
const far_width = 4400.0

pub fn paint_behind(pen: Pen, seconds: F64) {
  box(pen, "#1c1e44", far_left, -1500.0, far_width, 2200.0)
  for strip in 0..44 {
    box(pen, "#20224a", far_left + F64(strip) * 100.0, -1500.0, 50.0, 2200.0)
  }

  placed(pen, Point { x: 665.0, y: 60.0 }, () => paint_window(pen, seconds))
  paint_headboard(pen)
  box(pen, "#7f84b4", far_left, mattress_top - 25.0, 1390.0 - far_left, 60.0)
  shape(
    pen,
    "#aeb2da",
    "M1030 560 C1000 470 1060 380 1130 330 C1220 290 1330 270 1384 292 C1374 380 1400 480 1388 566 Z",
  )
  line(pen, "#8f94c4", 4.0, "M1384 292 Q1350 320 1335 350 M1388 562 Q1350 535 1315 530")
}

fn paint_window(pen: Pen, seconds: F64) {
  opening = "M-95 215 V85 A95 85 0 0 1 95 85 V215 Z"

  glow(pen, "150 170 255", 0.22, 0.0, 100.0, 380.0)
  fill_downward(pen, "#1b2a68", 0.0, "#4a5fb0", 215.0)
  pen.fill(Path2D(opening))
  for star in 0..16 {
    twinkle = 0.55 + 0.4 * (seconds * 1.3 + F64(star) * 2.1).sin()
    (x, y) = (F64(star * 67 % 160 - 80), F64(star * 43 % 120 + 50))
    disc(pen, "rgb(255 255 255 / {twinkle})", x, y, 1.4)
  }

  glow(pen, "255 250 220", 0.6, 42.0, 66.0, 55.0)
  disc(pen, "#fdf6d8", 42.0, 66.0, 22.0)
  disc(pen, "#e9e0bb", 35.0, 60.0, 5.0)
  disc(pen, "#e9e0bb", 49.0, 74.0, 3.5)
  shape(
    pen,
    "#8090d4",
    "M-95 215 V190 Q-75 165 -50 186 Q-25 160 5 188 Q30 172 50 192 Q75 170 95 188 V215 Z",
  )
  line(pen, "#191936", 10.0, opening)
  line(pen, "#191936", 6.0, "M0 0 V215 M-95 115 H95")
  line(pen, "#3b3c72", 12.0, "M-112 220 H112")
}

fn paint_headboard(pen: Pen) {
  box(pen, "#3d2838", 1376.0, 215.0, 44.0, 440.0)
  box(pen, "#573a48", 1376.0, 215.0, 10.0, 440.0)
  disc(pen, "#573a48", 1398.0, 196.0, 28.0)
}

// `card` is the part of the scene that a card lies over.
pub fn paint_in_front(pen: Pen, card: Area?) {
  fill_downward(pen, "#9397c6", mattress_top, "#63679a", 596.0)
  pen.fill_rect(far_left, mattress_top, 1390.0 - far_left, 32)
  fill_downward(pen, "#402a3a", bedside_top, "#241826", 640.0)
  pen.fill_rect(far_left, bedside_top, 1420.0 - far_left, 60)
  paint_quilt(pen)
  paint_labels(pen, card)
}

pub fn darken(pen: Pen, progress: F64) {
  box(pen, "rgb(6 7 20 / {eased(progress) * 0.65})", far_left, -1500.0, far_width, 2200.0)
}

fn paint_quilt(pen: Pen) {
  quilt = "M-1500 420 C-900 380 -500 430 -200 385 C-80 362 40 392 128 362 C160 430 168 520 150 612 Q60 626 -40 612 H-1500 Z"
  patches: List<Text> = ["#6d3355", "#35557a", "#85504a", "#43406f", "#3b6468"]

  pen.save()
  pen.clip(Path2D(quilt))
  pen.transform(1, -0.08, 0.1, 1, -50, 0)
  for column in -14..3 {
    for row in 0..6 {
      color = patches[(column * 2 + row * 3).floor_mod(patches.size)]
      box(pen, color, F64(column) * 66.0, 310.0 + F64(row) * 60.0, 67.0, 61.0)
    }
  }

  pen.restore()
  fill_downward(pen, "rgb(20 22 46 / 0)", 370.0, "rgb(20 22 46 / 0.55)", 620.0)
  pen.fill(Path2D(quilt))
  line(pen, "#b8b4d8", 26.0, "M128 370 C158 430 164 520 148 602")
}

// Each region is named on the side of the bed, with the time that one of its wobbles takes. A small
// picture has no room for the times, and the smallest has none for the names. A label that a card
// would slice through is left out.
fn paint_labels(pen: Pen, card: Area?) {
  size = legible_size(pen, 15.0)
  has_names = size <= scene_height - bedside_top
  y = if has_names { min(622.0, scene_height - size / 2.0) } else { 622.0 }
  line_y = if has_names { min(604.0, y - size / 2.0 - 4.0) } else { 604.0 }

  // The ribs' label has a neighbor on each side, while those two can spread outward.
  (ribs_left, ribs_right) = span(:ribs)
  has_times = text_width(pen, size, full_label(:ribs)) + size <= ribs_right - ribs_left
  for region in Region.all {
    (left, right) = span(region)
    color = colors.of_region(region)
    line(pen, color, 3.0, "M{left + 8.0} {line_y} H{right - 8.0}")
    if not has_names { continue }

    label = if has_times { full_label(region) } else { "{region.title}" }
    width = text_width(pen, size, label)
    spread = max(width + size - (right - left), 0.0) / 2.0
    x = (left + right) / 2.0 + if region == :belly { -spread } else { spread }
    letters = Area {
      left: x - width / 2.0,
      top: y - size / 2.0,
      right: x + width / 2.0,
      bottom: y + size / 2.0,
    }

    if card is some(area) and slices(area, letters) { continue }
    write(pen, color, size, label, x, y)
  }
}

// Whether the card hides some of the letters' height, but not all of it.
fn slices(card: Area, letters: Area) -> Bool {
  card.overlaps(letters) and (card.top > letters.top or card.bottom < letters.bottom)
}

fn full_label(region: Region) -> Text { "{region.title} · {words.seconds(region.wobble)}" }
