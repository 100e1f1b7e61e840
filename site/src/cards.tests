import test_tabs { BoundingBox, BrowserTab, css, wait }
import ./playing { open_game, outcome, progress, stamp }

with test_tabs

// The middle of a box, measured from the picture's corner.
fn in_picture(tab: BrowserTab, box: BoundingBox) -> (F64, F64) {
  picture = tab.bounding_box(css("#scene"))
  (box.x + box.width / 2.0 - picture.x, box.y + box.height / 2.0 - picture.y)
}

test "Space that's still held from a step doesn't dismiss the outcome" {
  tab = open_game()
  stamp(tab)
  tab.key_down("space")
  wait(3s)
  tab.key_repeat("space")
  tab.key_up("space")
  expect outcome(tab).first() == some("He's awake!")
}

test "a tap on the picture ends the show, even where Show me is about to appear" {
  tab = open_game()
  (x, y) = in_picture(tab, tab.bounding_box("Show me"))
  tab.tap("Show me")
  wait(1s)
  tab.finger_down(css("#scene"), x, y)
  tab.finger_up()
  wait(1s)
  expect progress(tab) == "0 of 20"
}
