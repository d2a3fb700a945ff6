// A pinprick's sample, as it looks from the side under a microscope.
import browser
import math { tau }
import random { Rng }
import ../art/color { Color, black, css, mix, white }
import ../cases/outline { Point }
import ../rules/pigment { Pigment }
import ./brush { Pen, fill, polygon_path, stroke }

pub const width = 128
pub const band_height = 40

const original: Color = 0x8a6a42

// The bands go from the top down, and end with the original's own paint.
pub fn draw(canvas: HTMLCanvasElement, pigments: [Pigment], seed: Int) {
  pen = brush.pen_of(canvas)
  var rng = random.new(seed)
  for row, color in pigments.map(pigment => pigment.color) + [original] {
    band(pen, color, F64(row * band_height), F64(canvas.height), edit rng)
  }
}

// Each band is filled to the floor, and the next one covers what isn't needed.
fn band(pen: Pen, color: Color, top: F64, floor: F64, edit rng: Rng) {
  phase = tau * rng.float()
  edge = List.filled_by(17, at => Point {
    x: F64(at * width / 16),
    y: top + 3.0 + 2.5 * (phase + 0.5 * F64(at)).sin() + 1.5 * rng.float(),
  })

  shape = polygon_path(edge + [Point { x: F64(width), y: floor }, Point { x: 0, y: floor }])
  fill(pen, shape, css(color))
  for _ in 0..70 {
    grain = Path2D()
    y = top + 9.0 + F64(band_height - 8) * rng.float()
    grain.ellipse(
      F64(width) * rng.float(),
      y,
      1.0 + 3.0 * rng.float(),
      1.3,
      tau * rng.float(),
      0,
      tau,
    )
    fill(
      pen,
      grain,
      css(mix(color, if rng.chance(0.5) { white } else { black }, 0.3), opacity: 0.7),
    )
  }

  stroke(pen, shape, css(0x2a1c0c, opacity: 0.8), 2)
}
