// Turns the marks' paths into polygons, and polygons into masks of spots.
import math { tau }
import ../art/mark { picture_width }
import ../rules/grid { Mask, Spot, column_of, columns, row_of, rows, spot_count }

pub data Point { x: F64, y: F64 }

pub type Polygon = List<Point>

// The width of a spot, in the picture's units.
pub const spot_size = picture_width / F64(columns)

const steps_to_a_curve = 10

pub fn middle_of(spot: Spot) -> Point {
  Point { x: (F64(column_of(spot)) + 0.5) * spot_size, y: (F64(row_of(spot)) + 0.5) * spot_size }
}

// Gives a polygon for each part of a path.
pub fn flatten(path: Str) -> List<Polygon> {
  var polygons = List<Polygon>(), command = "M", numbers = List<F64>()
  for word in path.words() {
    if word.to_float() is some(number) { numbers.push(number) } else { command = word }
    if command == "Z" or numbers.size < 2 * points_for(command) { continue }

    points = numbers.chunks(2).map(pair => Point { x: pair[0], y: pair[1] })
    numbers.clear()
    if command == "M" {
      polygons.push(points)
    } else {
      edit polygon = polygons[polygons.size - 1]
      polygon.append(curve([polygon[polygon.size - 1]] + points))
    }
  }

  polygons
}

fn points_for(command: Str) -> Int {
  match command {
    "M" | "L" => 1
    "Q" => 2
    "C" => 3
    else => panic("a mark's path has an unknown command")
  }
}

// Points along a Bézier curve, leaving out the first.
fn curve(controls: [Point]) -> List<Point> {
  steps = if controls.size == 2 { 1 } else { steps_to_a_curve }
  List.filled_by(steps, step => along(controls, F64(step + 1) / F64(steps)))
}

fn along(controls: [Point], share: F64) -> Point {
  if controls.size == 1 { return controls[0] }
  (a, b) = (along(controls[..controls.size - 1], share), along(controls[1..], share))
  Point { x: a.x + (b.x - a.x) * share, y: a.y + (b.y - a.y) * share }
}

// A rounded shape that goes round all of the points, `margin` away from them.
pub fn wrap(points: [Point], margin: F64) -> Polygon {
  directions = 48
  List.filled_by(directions, at => {
    angle = tau * F64(at) / F64(directions)
    (dx, dy) = (angle.cos(), angle.sin())
    var farthest = points[0]
    for point in points {
      if point.x * dx + point.y * dy > farthest.x * dx + farthest.y * dy { farthest = point }
    }

    Point { x: farthest.x + margin * dx, y: farthest.y + margin * dy }
  })
}

// The spots whose middles are inside one of the `filled` polygons, and none of the `spared`.
pub fn mask_of(filled: [Polygon], spared: [Polygon] = []) -> Mask {
  var mask = List.filled(spot_count, false)
  for polygon in filled { stamp(edit mask, polygon, true) }
  for polygon in spared { stamp(edit mask, polygon, false) }
  mask
}

fn stamp(edit mask: [Bool], polygon: [Point], is_inside: Bool) {
  for row in 0..rows {
    for span in crossings(polygon, (F64(row) + 0.5) * spot_size).chunks(2) {
      for column in first_column_past(span[0])..first_column_past(span[1]) {
        mask[row * columns + column] = is_inside
      }
    }
  }
}

fn first_column_past(x: F64) -> Int { (x / spot_size - 0.5).ceil().to_int_clamped(0, columns) }

// Where a level line meets the polygon's edges, from left to right.
fn crossings(polygon: [Point], y: F64) -> List<F64> {
  var found = List<F64>()
  for at, a in polygon {
    b = polygon[(at + 1) % polygon.size]
    if (a.y <= y) != (b.y <= y) { found.push(a.x + (b.x - a.x) * (y - a.y) / (b.y - a.y)) }
  }

  found.sort_with((a, b) => a < b)
  found
}
