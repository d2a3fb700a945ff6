// A picture is a list of marks. Their paths are SVG's, with only the commands M, L, Q, C and Z.
import ./color { Color }

pub const picture_width = 400.0
pub const picture_height = 500.0

// A solid begins a shape, and the marks that follow stay inside it until the next solid. So a
// picture that starts with a solid has just the silhouette of its solids.
pub type Touch = solid | fill | line(width: F64) | shade(blur: F64)

pub data Mark { touch: Touch, color: Color, path: Text, opacity: F64 = 1.0 }

pub fn solid(color: Color, path: Str) -> Mark { Mark { touch: :solid, color, path } }

pub fn fill(color: Color, path: Str, opacity: F64 = 1.0) -> Mark {
  Mark { touch: :fill, color, path, opacity }
}

pub fn line(color: Color, width: F64, path: Str, opacity: F64 = 1.0) -> Mark {
  Mark { touch: :line(width), color, path, opacity }
}

pub fn shade(color: Color, opacity: F64, blur: F64, path: Str) -> Mark {
  Mark { touch: :shade(blur), color, path, opacity }
}

pub fn box(x: F64, y: F64, width: F64, height: F64) -> Text {
  "M {x} {y} L {x + width} {y} L {x + width} {y + height} L {x} {y + height} Z "
}

pub fn whole_picture() -> Text { box(0.0, 0.0, picture_width, picture_height) }

pub fn oval(x: F64, y: F64, across: F64, down: F64) -> Text {
  // Four curves make a close match for an ellipse if their handles are this long.
  (dx, dy) = (0.5523 * across, 0.5523 * down)
  (left, right, top, bottom) = (x - across, x + across, y - down, y + down)
  "M {left} {y} C {left} {y - dy} {x - dx} {top} {x} {top} "
    + "C {x + dx} {top} {right} {y - dy} {right} {y} "
    + "C {right} {y + dy} {x + dx} {bottom} {x} {bottom} "
    + "C {x - dx} {bottom} {left} {y + dy} {left} {y} Z "
}

pub fn dot(x: F64, y: F64, radius: F64) -> Text { oval(x, y, radius, radius) }

// One path that has a dot at each of these places.
pub fn dots(radius: F64, places: [(F64, F64)]) -> Text {
  places.map(((x, y)) => dot(x, y, radius)).join("")
}
