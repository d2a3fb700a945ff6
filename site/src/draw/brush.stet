// Puts marks on a canvas. Everything is measured in the picture's units, whatever the canvas's
// size.
import browser
import ../cases/outline { Point }
import ../cases/region { Region }
import ../art/color { Color, css, lightness, mix }
import ../art/mark { Mark, picture_height, picture_width }
import ./graphics

pub type Pen = CanvasRenderingContext2D

// A sheet has this many pixels to a unit.
pub const sharpness = 2.0

// In `:tones`, each color becomes one between `dark` and `light`, and each solid gets an edge.
pub type Palette = true_color | tones(dark: Color, light: Color, edge: Color)

pub fn pen_of(canvas: HTMLCanvasElement) -> Pen {
  graphics.watch(canvas)
  pen = canvas.get_context("2d") else panic("a canvas has a 2D context")
  pen.line_cap = :round
  pen.line_join = :round
  pen
}

// A blank canvas, off the screen, that's the size of the picture.
pub fn new_sheet() -> Pen { picture_pen(document.create_element("canvas")) }

// Wipes a canvas, and sets it up to take the whole picture.
pub fn picture_pen(canvas: HTMLCanvasElement) -> Pen {
  canvas.width = picture_width * sharpness
  canvas.height = picture_height * sharpness
  pen = pen_of(canvas)
  pen.scale(sharpness, sharpness)
  pen
}

pub fn lay(pen: Pen, sheet: Pen) {
  pen.draw_image(sheet.canvas, 0, 0, picture_width, picture_height)
}

pub fn paint(pen: Pen, marks: [Mark], palette: Palette = :true_color) {
  pen.save()
  for mark in marks {
    path = Path2D(mark.path)
    style = css(palette.shade_of(mark.color), opacity: mark.opacity)
    match mark.touch {
      :solid => {
        // This drops the last solid's clip.
        pen.restore()
        pen.save()
        fill(pen, path, style)
        pen.clip(path, :nonzero)
        if palette is :tones(_, _, edge) { stroke(pen, path, css(edge), 2.4) }
      }
      :fill => fill(pen, path, style)
      :line(width) => stroke(pen, path, style, width)
      :shade(blur) => fill_blurred(pen, path, style, blur)
    }
  }

  pen.restore()
}

fn Palette.shade_of(self, color: Color) -> Color {
  match self {
    :true_color => color
    :tones(dark, light, _) => mix(dark, light, lightness(color))
  }
}

pub fn fill(pen: Pen, path: Path2D, style: Str) {
  pen.fill_style = style
  pen.fill(path, :nonzero)
}

pub fn stroke(pen: Pen, path: Path2D, style: Str, width: F64) {
  pen.stroke_style = style
  pen.line_width = width
  pen.stroke(path)
}

// Safari has no blur filter, so the shape is drawn out of sight and only its shadow lands here.
fn fill_blurred(pen: Pen, path: Path2D, style: Str, blur: F64) {
  // Shadows are measured in pixels.
  scale = pen.get_transform().a
  away = 3.0 * picture_width
  pen.save()
  pen.shadow_color = style
  pen.shadow_blur = blur * scale
  pen.shadow_offset_x = away * scale
  pen.translate(-away, 0)
  fill(pen, path, "black")
  pen.restore()
}

pub fn path_through(points: [Point]) -> Path2D {
  path = Path2D()
  for point in points { path.line_to(point.x, point.y) }
  path
}

pub fn polygon_path(points: [Point]) -> Path2D {
  path = path_through(points)
  path.close_path()
  path
}

pub fn wash(pen: Pen, style: Str) {
  pen.fill_style = style
  pen.fill_rect(0, 0, picture_width, picture_height)
}

pub fn clear(pen: Pen) { pen.clear_rect(0, 0, picture_width, picture_height) }

// Whatever `draw` does lands only inside the region.
pub fn within(pen: Pen, region: Region, draw: fn()) {
  pen.save()
  pen.clip(polygon_path(region.outline), :nonzero)
  for shape in region.spared {
    outside = polygon_path(shape)
    outside.rect(0, 0, picture_width, picture_height)
    pen.clip(outside, :evenodd)
  }

  draw()
  pen.restore()
}

// Called `within` a region, this draws a line along the inside of its edge.
pub fn trace_edge(pen: Pen, region: Region, style: Str, width: F64) {
  for shape in [region.outline] + region.spared {
    stroke(pen, polygon_path(shape), style, 2.0 * width)
  }
}
