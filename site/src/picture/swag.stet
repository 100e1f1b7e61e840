// The sack on her back in the Hoard, which swells with each treasure.
import browser
import ../night { Night }
import ../sack { Treasures }
import ./loot
import ./pen { Pen, Point, line, oval, placed, shape }

// The origin is at her feet, and she's facing right.
pub fn paint(pen: Pen, treasures: Treasures) {
  radius = 8.0 + 3.0 * F64(treasures)
  placed(pen, Point { x: -7.0 - radius, y: -38.0 }, () => {
    // The latest treasure sticks out of its neck.
    if Night.all[..treasures].last() is some(latest) {
      placed(pen, Point { y: -radius - 12.0 }, () => loot.paint(pen, latest), scale: 0.5)
    }

    oval(pen, "#4a3220", 0.0, 0.0, radius + 1.5, radius * 1.1 + 1.5)
    shape(pen, "#c99a5b", "M-4 {-radius} l-4 -7 h16 l-4 7 Z")
    oval(pen, "#c99a5b", 0.0, 0.0, radius, radius * 1.1)
    line(pen, "#4a3220", 2.5, "M-5 {-radius} H5 L{radius + 8.0} -10")
  })
}
