// The words in the picture, read back from its pixels.
import test_tabs { BrowserTab, TestColor, css, wait }
import ../playing { open_game }
import ../tremor { Region }
import ./camera { Camera }
import ./pen { Point }

with test_tabs

// Capitals and tall letters that are set at 10 pixels stand at least this high.
const least_height = 7

table ink(region: Region) -> TestColor {
  :belly      => TestColor { r: 255, g: 190, b: 92 }
  :ribs       => TestColor { r: 98, g: 205, b: 255 }
  :collarbone => TestColor { r: 227, g: 155, b: 255 }
}

// The picture in a window of some size, while the thief is on the belly.
data Picture { tab: BrowserTab, camera: Camera, width: Int, height: Int }

fn Picture.new(tab: BrowserTab, width: Int, height: Int) -> Picture {
  tab.resize(width, height, pixel_ratio: 2.0)
  box = tab.bounding_box(css("#scene"))
  Picture {
    tab,
    camera: Camera(box.width, box.height, 0.0),
    width: box.width.floor().to_int_clamped(),
    height: box.height.floor().to_int_clamped(),
  }
}

fn Picture.pixel_of(self, point: Point) -> (Int, Int) {
  at = @camera.offset + point * @camera.scale
  (at.x.to_int_clamped(0, @width), at.y.to_int_clamped(0, @height))
}

fn Picture.color(self, x: Int, y: Int) -> TestColor { @tab.color_at(css("#scene"), F64(x), F64(y)) }

fn is_like(a: TestColor, b: TestColor) -> Bool {
  (a.r - b.r).abs() + (a.g - b.g).abs() + (a.b - b.b).abs() < 90
}

// How many rows have this ink between two columns, going up and down from `y` until one has none.
fn Picture.ink_height(self, ink: TestColor, from: Int, to: Int, y: Int) -> Int {
  columns = List.filled_by(to - from, x => from + x)
  var top = y, bottom = y
  while top > 0 and columns.any(x => is_like(@color(x, top - 1), ink)) { top -= 1 }
  while bottom < @height and columns.any(x => is_like(@color(x, bottom), ink)) { bottom += 1 }
  bottom - top
}

// The first and last column of a word, and the height of its letters.
data Word { left: Int, right: Int, height: Int }

// The labels that show, read along the side of the bed. Each begins with a capital.
fn Picture.labels(self) -> List<Word> {
  (from, y) = @pixel_of(Point { x: 160.0, y: 620.0 })
  to = @pixel_of(Point { x: 1150.0 }).0
  row = List.filled_by(to - from, x => @color(from + x, y))
  Region.all.filter_map(region => {
    left = from + try row.find_where(color => is_like(color, ink(region)))
    right = from + try row.find_last_where(color => is_like(color, ink(region)))
    Word { left, right, height: @ink_height(ink(region), left, min(left + 7, @width), y) }
  })
}

fn are_legible_and_apart(words: [Word]) -> Bool {
  for index, word in words {
    if word.height < least_height { return false }
    if index > 0 and word.left < words[index - 1].right + 5 { return false }
  }

  true
}

test "on a phone that's lying down, the three labels can be read, and have room for their rates" {
  set_time_limit(120s)
  labels = Picture(open_game(), 800, 370).labels()
  expect labels.size == 3 and are_legible_and_apart(labels)
  expect labels[1].right - labels[1].left > 50
}
