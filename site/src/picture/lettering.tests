// The words in the picture, read back from its pixels.
import test_tabs { BrowserTab, TestColor, css, wait }
import ../night { Night }
import ../playing { open_game, small_windows }
import ../tremor { Region }
import ./body { span }
import ./camera { Camera }
import ./pen { Point }
import ./pixels { camera_in, dial_over, on_screen, scene_pixel }
import ./swatch

with test_tabs

// Capitals and tall letters that are set at 10 pixels stand at least this high.
const least_height = 7

// The picture in a window of some size, while the thief is on the belly.
data Picture { tab: BrowserTab, camera: Camera, width: Int, height: Int }

fn Picture.new(tab: BrowserTab, width: Int, height: Int) -> Picture {
  tab.resize(width, height, pixel_ratio: 2.0)
  box = tab.bounding_box(css("#scene"))
  Picture {
    tab,
    camera: camera_in(tab),
    width: box.width.floor().to_int_clamped(),
    height: box.height.floor().to_int_clamped(),
  }
}

fn Picture.pixel_of(self, point: Point) -> (Int, Int) {
  at = on_screen(@camera, point)
  (at.x.to_int_clamped(0, @width), at.y.to_int_clamped(0, @height))
}

fn Picture.color(self, x: Int, y: Int) -> TestColor { scene_pixel(@tab, F64(x), F64(y)) }

fn is_like(a: TestColor, b: TestColor) -> Bool { swatch.distance(a, b) < 90 }

// How many rows have this ink between two columns, going up and down from `y` until one has none.
fn Picture.ink_height(self, ink: TestColor, from: Int, to: Int, y: Int) -> Int {
  columns = List.filled_by(to - from, x => from + x)
  var top = y, bottom = y
  while top > 0 and columns.any(x => is_like(@color(x, top - 1), ink)) { top -= 1 }
  while bottom < @height and columns.any(x => is_like(@color(x, bottom), ink)) { bottom += 1 }
  bottom - top
}

// The first and last column of a word, and the height of its letters.
data Word { left: Int, right: Int, height: Int }

// The word in this ink that a level line crosses, between two places in the scene. Its height is
// taken from its first `lead` columns.
fn Picture.word(self, ink: TestColor, from: Point, to: F64, lead: Int = 40) -> Word? {
  (start, y) = @pixel_of(from)
  row = List.filled_by(@pixel_of(Point { x: to }).0 - start, x => start + x)
  left = try row.first_where(x => is_like(@color(x, y), ink))
  right = try row.last_where(x => is_like(@color(x, y), ink))
  Word { left, right, height: @ink_height(ink, left, min(left + lead, right + 1), y) }
}

// The labels that show, read along the side of the bed. Each begins with a capital.
fn Picture.labels(self) -> List<Word> {
  Region.all.filter_map(region => {
    (left, right) = span(region)
    @word(
      swatch.of_region(region),
      Point { x: max(left - 100.0, 160.0), y: 620.0 },
      right + 150.0,
      lead: 7,
    )
  })
}

fn are_legible_and_apart(words: [Word]) -> Bool {
  for index, word in words {
    if word.height < least_height { return false }
    if index > 0 and word.left < words[index - 1].right + 5 { return false }
  }

  true
}

test "on a phone that's lying down, the three labels can be read, and have room for their rates" {
  set_time_limit(120s)
  labels = Picture(open_game(), 800, 370).labels()
  expect labels.size == 3 and are_legible_and_apart(labels)
  expect labels[1].right - labels[1].left > 50
}

test "in any window, each word in the picture is legible and clear of the rest, or is left out" {
  set_time_limit(300s)
  tab = open_game()

  // A canceled pair brings up "still" and "Hushed!".
  wait(5s)
  tab.press("space")
  wait(750ms)
  tab.press("space")
  wait(400ms)
  dial = dial_over(Night.spoon.route(), 1)
  for (width, height) in small_windows[..] + [(800, 370), (320, 620), (360, 640), (390, 800)] {
    picture = Picture(tab, width, height)
    labels = picture.labels()
    expect (width, height, are_legible_and_apart(labels)) == (width, height, true)

    // Only the very smallest picture has no room for labels.
    expect labels.is_empty() == (picture.camera.scale < 0.2)

    still = picture.word(swatch.of_region(:belly), dial - Point { x: 90.0 }, dial.x + 90.0)
    expect still is not none or picture.camera.scale < 0.35
    if still is some(word) {
      expect word.height >= least_height
      expect F64(word.right - word.left) < 74.0 * picture.camera.scale
    }

    // This stops short of the portrait, whose nightcap can blend with its rim to a like green.
    verdict = picture.word(swatch.calm, Point { y: dial.y - 14.0 }, 570.0) else panic("no verdict")
    expect verdict.height >= least_height and verdict.left > 3
    expect verdict.right < picture.pixel_of(dial - Point { x: 60.0 }).0
      or verdict.left > picture.pixel_of(dial + Point { x: 60.0 }).0
  }
}

test "on an upright phone, a briefing leaves the belly's label whole or not there at all" {
  set_time_limit(300s)
  tab = open_game()
  picture = Picture(tab, 390, 800)
  top = tab.bounding_box(css("#scene")).y

  // This starts below the line that runs over the label.
  (left, first_row) = picture.pixel_of(Point { x: 280.0, y: 610.0 })
  columns = List.filled_by(90, x => left + x)
  rows = List.filled_by(picture.height - first_row, y => first_row + y)
  for choice in Night.all.map(night => "Night {night.number()}") + ["The Hoard"] {
    tab.click(choice)
    wait(400ms)
    card = tab.bounding_box(css(".briefing"))
    inked =
      rows.filter(y => columns.any(x => is_like(picture.color(x, y), swatch.of_region(:belly))))
    expect (choice, inked.all(y => top + F64(y + 1) <= card.y)) == (choice, true)
    expect (choice, inked.size >= least_height) == (choice, choice != "The Hoard")
  }

  // The label is back as soon as the briefing has gone.
  tab.press("space")
  wait(400ms)
  expect picture.labels()[0].height >= least_height
}
