// Ways for a page test to press a place in the window.
import test_tabs { BoundingBox, BrowserTab, css, wait }

// A point in the window, in whole pixels.
pub data Place { x: F64, y: F64 }

pub fn middle_of(box: BoundingBox) -> Place {
  Place { x: (box.x + box.width / 2.0).round(), y: (box.y + box.height / 2.0).round() }
}

pub fn middle(tab: BrowserTab, target: Str) -> Place { middle_of(tab.bounding_box(target)) }

// What a pointer can reach: the help if it's open, and otherwise the page.
pub fn top_layer(tab: BrowserTab) -> Text {
  css(if tab.count(css(".help")) == 1 { ".help" } else { "main" })
}

// The test fails unless some part of `layer` is at that place.
pub fn point_at(tab: BrowserTab, layer: Str, place: Place) {
  corner = tab.bounding_box(layer)
  tab.point_at(layer, place.x - corner.x, place.y - corner.y)
}

pub type Press = space | enter | mouse | finger

pub const pointers = [Press.mouse, Press.finger]

// A mouse or a finger goes down at this place in the layer. A key just goes down.
pub fn Press.begin(self, tab: BrowserTab, layer: Str, place: Place) {
  match self {
    :space | :enter => tab.key_down(@name)
    :mouse => {
      point_at(tab, layer, place)
      tab.pointer_down()
    }
    :finger => {
      corner = tab.bounding_box(layer)
      tab.finger_down(layer, place.x - corner.x, place.y - corner.y)
    }
  }
}

// A key repeats before it lifts, as one that has been held does.
pub fn Press.end(self, tab: BrowserTab) {
  match self {
    :space | :enter => {
      for _ in 0..2 { tab.key_repeat(@name) }
      tab.key_up(@name)
    }
    :mouse => tab.pointer_up()
    :finger => tab.finger_up()
  }
}

// Clicks or taps whatever is at the place.
pub fn Press.click(self, tab: BrowserTab, place: Place, held_for: Duration = 0s) {
  @begin(tab, top_layer(tab), place)
  wait(held_for)
  @end(tab)
}

// Presses the mouse where it is, and lets go over the target, which calls the click off.
pub fn slide_to(tab: BrowserTab, target: Str) {
  tab.pointer_down()
  tab.hover(target)
  tab.pointer_up()
}

pub fn slide_off(tab: BrowserTab, target: Str) {
  tab.hover(target)
  slide_to(tab, css("#trace"))
}
