// The colors that the tests look for. They're spelled out afresh, so that a slip in the picture's
// own can't change them too.
import test_tabs { TestColor }
import ../tremor { Region }

// These mean something, in any of the pictures.
pub const calm = TestColor { r: 127, g: 240, b: 192, a: 255 }
pub const alarm = TestColor { r: 255, g: 107, b: 107, a: 255 }
pub const moonlight = TestColor { r: 243, g: 239, b: 255, a: 255 }
pub const muted = TestColor { r: 169, g: 174, b: 214, a: 255 }
pub const ink = TestColor { r: 20, g: 22, b: 46, a: 255 }

pub table of_region(region: Region) -> TestColor {
  :belly      => TestColor { r: 255, g: 190, b: 92, a: 255 }
  :ribs       => TestColor { r: 98, g: 205, b: 255, a: 255 }
  :collarbone => TestColor { r: 227, g: 155, b: 255, a: 255 }
}

// Each of these belongs to one thing in the scene.
pub const bead = TestColor { r: 255, g: 255, b: 255, a: 255 }
pub const dial_rim = TestColor { r: 58, g: 63, b: 115, a: 255 }
pub const hat = TestColor { r: 255, g: 93, b: 93, a: 255 }
pub const sack = TestColor { r: 201, g: 154, b: 91, a: 255 }
pub const spoon = TestColor { r: 180, g: 190, b: 221, a: 255 }
pub const egg = TestColor { r: 255, g: 210, b: 87, a: 255 }
pub const wax = TestColor { r: 243, g: 227, b: 189, a: 255 }
pub const beard = TestColor { r: 194, g: 96, b: 47, a: 255 }
pub const white_of_eye = TestColor { r: 255, g: 250, b: 240, a: 255 }

// How far apart two colors are in red, green and blue together, whatever their opacity.
pub fn distance(a: TestColor, b: TestColor) -> Int {
  (a.r - b.r).abs() + (a.g - b.g).abs() + (a.b - b.b).abs()
}
