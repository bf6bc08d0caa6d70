// A signature that's drawn by hand, on a pad of 400 by 120.
pub const pad_width = 400
pub const pad_height = 120

pub type Stroke = List<(Int, Int)>
pub type Ink = List<Stroke>

// As an SVG path. Each stroke's first point is given twice, so that a dot shows.
pub fn path_of(ink: [Stroke]) -> Text {
  var path = ""
  for stroke in ink {
    for at, (x, y) in stroke {
      if at == 0 { path.add("M{x} {y}") }
      path.add("L{x} {y}")
    }
  }

  path
}

expect path_of([[(1, 2), (3, 4)], [(5, 6)]]) == "M1 2L1 2L3 4M5 6L5 6"
