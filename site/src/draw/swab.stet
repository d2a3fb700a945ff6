// A swab of solvent, which rubs one patch away from the top down.
import browser
import math { tau }
import ../art/color { css }
import ../art/mark { picture_height, picture_width }
import ../cases/outline { Point }
import ../cases/region { Region }
import ./brush { Pen, clear, fill, lay, path_through, stroke }

const passes = 6.0

// The swab's track so far, and how wide it has to be to leave nothing behind.
pub data Track { points: List<Point>, width: F64 }

// `progress` goes from 0 to 1.
pub fn track(region: Region, progress: F64) -> Track {
  var left = picture_width, right = 0.0, top = picture_height, bottom = 0.0
  for point in region.outline {
    (left, right) = (min(left, point.x), max(right, point.x))
    (top, bottom) = (min(top, point.y), max(bottom, point.y))
  }

  steps = 120
  points = List.filled_by(steps + 1, step => {
    share = progress * F64(step) / F64(steps)
    swing = 0.5 - 0.5 * (share * passes * tau / 2.0).cos()
    Point { x: left + (right - left) * swing, y: top + (bottom - top) * share }
  })

  Track { points, width: 2.1 * (bottom - top) / passes }
}

// Lays what's left of a sheet.
pub fn lay_rubbed(pen: Pen, sheet: Pen, scratch: Pen, rubbed: Track) {
  clear(scratch)
  lay(scratch, sheet)
  scratch.global_composite_operation = :destination_out
  stroke(scratch, path_through(rubbed.points), "rgb(0 0 0 / 0.45)", 1.3 * rubbed.width)
  stroke(scratch, path_through(rubbed.points), "black", rubbed.width)
  scratch.global_composite_operation = :source_over
  lay(pen, scratch)
}

pub fn draw(pen: Pen, rubbed: Track) {
  tip = rubbed.points.last() else return
  pen.save()
  pen.translate(tip.x, tip.y)
  pen.rotate(0.9)
  pen.shadow_color = "rgb(0 0 0 / 0.5)"
  pen.shadow_blur = 14
  pen.shadow_offset_y = 10
  stroke(pen, Path2D("M 10 0 L 190 0"), css(0xd2ac6c), 4)
  fill(pen, Path2D("M 26 0 C 14 -14 -14 -16 -14 0 C -14 16 14 14 26 0 Z"), css(0xf6efdc))
  pen.restore()
}
