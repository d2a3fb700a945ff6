// Puts marks on a canvas. Everything is measured in the picture's units, whatever the canvas's
// size.
import browser
import ../art/color { Color, css, lightness, mix }
import ../art/mark { Mark, picture_height, picture_width }

pub type Pen = CanvasRenderingContext2D

// A sheet has this many pixels to a unit.
pub const sharpness = 2.5

// In `:tones`, each color becomes one between `dark` and `light`, and each solid gets an edge.
pub type Palette = true_color | tones(dark: Color, light: Color, edge: Color)

pub fn pen_of(canvas: HTMLCanvasElement) -> Pen {
  pen = canvas.get_context("2d") else panic("a canvas has a 2D context")
  pen.line_cap = :round
  pen.line_join = :round
  pen
}

// A blank canvas, off the screen, that's the size of the picture.
pub fn new_sheet() -> Pen {
  canvas = document.create_element("canvas")
  canvas.width = picture_width * sharpness
  canvas.height = picture_height * sharpness
  pen = pen_of(canvas)
  pen.scale(sharpness, sharpness)
  pen
}

pub fn lay(pen: Pen, sheet: Pen) {
  pen.draw_image(sheet.canvas, 0, 0, picture_width, picture_height)
}

pub fn paint(pen: Pen, marks: [Mark], palette: Palette = :true_color) {
  pen.save()
  for mark in marks {
    path = Path2D(mark.path)
    style = css(palette.shade_of(mark.color), opacity: mark.opacity)
    match mark.touch {
      :solid => {
        // This drops the last solid's clip.
        pen.restore()
        pen.save()
        fill(pen, path, style)
        pen.clip(path, :nonzero)
        if palette is :tones(_, _, edge) { stroke(pen, path, css(edge), 2.4) }
      }
      :fill => fill(pen, path, style)
      :line(width) => stroke(pen, path, style, width)
      :shade(blur) => fill_blurred(pen, path, style, blur)
    }
  }

  pen.restore()
}

fn Palette.shade_of(self, color: Color) -> Color {
  match self {
    :true_color => color
    :tones(dark, light, _) => mix(dark, light, lightness(color))
  }
}

pub fn fill(pen: Pen, path: Path2D, style: Str) {
  pen.fill_style = style
  pen.fill(path, :nonzero)
}

pub fn stroke(pen: Pen, path: Path2D, style: Str, width: F64) {
  pen.stroke_style = style
  pen.line_width = width
  pen.stroke(path)
}

// Safari has no blur filter, so the shape is drawn out of sight and only its shadow lands here.
fn fill_blurred(pen: Pen, path: Path2D, style: Str, blur: F64) {
  // Shadows are measured in pixels.
  scale = pen.get_transform().a
  away = 3.0 * picture_width
  pen.save()
  pen.shadow_color = style
  pen.shadow_blur = blur * scale
  pen.shadow_offset_x = away * scale
  pen.translate(-away, 0)
  fill(pen, path, "black")
  pen.restore()
}
