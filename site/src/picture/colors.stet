// The colors that mean something, and so have to match from one picture to the next.
import ../tremor { Region }

pub const ink = "#14162e"
pub const moonlight = "#f3efff"
pub const muted = "#a9aed6"
pub const calm = "#7ff0c0"
pub const alarm = "#ff6b6b"

pub table of_region(region: Region) -> Str {
  :belly      => "#ffbe5c"
  :ribs       => "#62cdff"
  :collarbone => "#e39bff"
}
