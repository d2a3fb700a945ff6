// The marks of age that lie over every version alike: brushwork, cracks and yellowed varnish.
import browser
import random { Rng }
import ../art/mark { picture_height, picture_width }
import ../cases/outline { Point }
import ./brush { Pen, new_sheet, stroke, wash }

const crack_spacing = 11.0

pub fn sheet() -> Pen {
  pen = new_sheet()
  var rng = random.new(7)
  for width in [5.0, 2.0, 0.7] {
    for style in ["rgb(255 240 205 / 0.035)", "rgb(30 15 0 / 0.032)"] {
      stroke(pen, bristles(edit rng), style, width)
    }
  }

  cracks = craquelure(edit rng)
  stroke(pen, cracks, "rgb(25 12 0 / 0.17)", 0.4)
  pen.translate(0.4, 0.4)
  stroke(pen, cracks, "rgb(255 240 205 / 0.08)", 0.4)
  pen.translate(-0.4, -0.4)

  wash(pen, "rgb(150 100 20 / 0.09)")
  gloom = pen.create_radial_gradient(190, 230, 150, 200, 250, 350)
  gloom.add_color_stop(0, "rgb(20 10 0 / 0)")
  gloom.add_color_stop(1, "rgb(20 10 0 / 0.5)")
  pen.fill_style = gloom
  pen.fill_rect(0, 0, picture_width, picture_height)
  pen
}

// Short strokes, which lean the same way as their neighbors.
fn bristles(edit rng: Rng) -> Path2D {
  path = Path2D()
  for _ in 0..1000 {
    (x, y) = (picture_width * rng.float(), picture_height * rng.float())
    angle = (x / 70.0).sin() + (y / 55.0).cos() + 0.6 * rng.float()
    length = 6.0 + 16.0 * rng.float()
    path.move_to(x, y)
    path.line_to(x + length * angle.cos(), y + length * angle.sin())
  }

  path
}

// A crooked grid, with some of its lines missing.
fn craquelure(edit rng: Rng) -> Path2D {
  path = Path2D()
  var above = List<Point>()
  for row in 0..48 {
    corners = List.filled_by(39, column => Point {
      x: (F64(column) - 0.9 * rng.float()) * crack_spacing,
      y: (F64(row) - 0.9 * rng.float()) * crack_spacing,
    })

    for column, corner in corners {
      if column > 0 and rng.chance(0.7) { join(path, corners[column - 1], corner) }
      if row > 0 and rng.chance(0.6) { join(path, above[column], corner) }
    }

    above = corners
  }

  path
}

fn join(path: Path2D, from: Point, to: Point) {
  path.move_to(from.x, from.y)
  path.line_to(to.x, to.y)
}
