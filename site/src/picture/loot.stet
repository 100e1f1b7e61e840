// The five treasures. Each is about 50 units tall, and is drawn around the origin.
import browser
import ../night { Night }
import ./pen { Pen, disc, glow, line, oval, shape }

pub fn paint(pen: Pen, night: Night) {
  glow(pen, "255 235 170", 0.6, 0.0, 0.0, 58.0)
  match night {
    :spoon => paint_spoon(pen)
    :egg => paint_egg(pen)
    :purse => paint_purse(pen)
    :harp => paint_harp(pen)
    :moon => paint_moon(pen)
  }
}

fn paint_spoon(pen: Pen) {
  line(pen, "#5b6488", 9.0, "M0 -6 V28")
  oval(pen, "#5b6488", 0.0, -17.0, 14.0, 18.0)
  line(pen, "#f0f4ff", 5.0, "M0 -6 V28")
  oval(pen, "#f0f4ff", 0.0, -17.0, 12.0, 16.0)
  oval(pen, "#b4bedd", 1.0, -16.0, 8.0, 11.5)
}

fn paint_egg(pen: Pen) {
  shape(pen, "#d9962b", "M0 -26 C16 -26 22 -2 22 6 C22 32 -22 32 -22 6 C-22 -2 -16 -26 0 -26 Z")
  shape(pen, "#ffd257", "M0 -26 C13 -24 16 -4 15 4 C12 26 -22 24 -22 5 C-22 -2 -16 -26 0 -26 Z")
  line(pen, "#fff7d6", 4.0, "M-13 0 Q-12 -12 -5 -17")
}

fn paint_purse(pen: Pen) {
  for x in [-7.0, 7.0, 0.0] { disc(pen, "#ffd257", x, -25.0 + x.abs() * 0.5, 6.5) }
  shape(pen, "#b0455f", "M-15 -22 H15 L8 -11 C34 6 28 26 0 26 C-28 26 -34 6 -8 -11 Z")
  line(pen, "#ffd257", 3.5, "M-9 -11 H9 L15 0")
  disc(pen, "#ffd257", 0.0, 9.0, 7.0)
}

fn paint_harp(pen: Pen) {
  line(pen, "#fff7d6", 1.3, "M-11 -26 V20 M-4 -22 V14 M3 -17 V6 M10 -15 V-2")
  line(pen, "#ffc94a", 6.0, "M-18 26 V-27 C-4 -32 2 -10 22 -17 L-12 26 Z")
  disc(pen, "#ffe28c", -18.0, -29.0, 5.5)
}

fn paint_moon(pen: Pen) {
  bottle = "M-6 -26 H6 V-15 C30 -6 26 26 0 26 C-26 26 -30 -6 -6 -15 Z"
  shape(pen, "#31459a", bottle)
  line(pen, "#cfe6ff", 2.5, bottle)
  shape(pen, "#fdf6d8", "M4 -7 A13 13 0 1 0 12 13 A12 12 0 0 1 4 -7 Z")
  line(pen, "#b9835a", 8.0, "M-3 -29 H3")
}
