// A small portrait of the giant, for when a narrow window leaves his face out of view.
import browser
import math { tau }
import ./body { bedside_top, head_center }
import ./colors
import ./head { Mood }
import ./pen { Area, Pen, Point, disc, placed }

// His brows, eyes and mouth are all within this much of the middle of his head, across the scene.
const face_reach = 90.0

// The portrait takes in this much around the middle of his head.
const sitter_radius = 150.0

// The smaller size is for a short picture that's mostly under a card.
const sizes = [130.0, 85.0]
const margin = 8.0

// Where the portrait goes, which is the first corner of the view that has nothing in it. There's
// none if his face is in view, or if a card leaves no room.
pub fn place(view: Area, taken: [Area]) -> Area? {
  if view.left <= head_center.x - face_reach and head_center.x + face_reach <= view.right {
    return none
  }

  // The lower corners stop short of the labels on the side of the bed.
  for size in sizes {
    for left in [view.right - margin - size, view.left + margin] {
      for top in [view.top + margin, bedside_top - size] {
        frame = Area { left, top, right: left + size, bottom: top + size }
        if not taken.any(area => area.overlaps(frame)) { return frame }
      }
    }
  }

  none
}

pub fn paint(pen: Pen, frame: Area, mood: Mood) {
  radius = (frame.right - frame.left) / 2.0
  middle = Point { x: frame.left + radius, y: frame.top + radius }
  disc(pen, colors.ink, middle.x, middle.y, radius)
  disc(pen, colors.moonlight, middle.x, middle.y, radius - 2.0)
  placed(pen, middle, scale: (radius - 5.0) / sitter_radius, () => {
    pen.begin_path()
    pen.arc(0, 0, sitter_radius, 0, tau)
    pen.clip()
    disc(pen, "#7f84b4", 0.0, 0.0, sitter_radius)
    pen.translate(-head_center.x, -head_center.y)
    head.paint(pen, mood)
  })
}
