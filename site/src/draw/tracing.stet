// The player's tracings. A buried patch has only been seen in a scan, so it's drawn in shades of
// its pigment, and its true colors stay a surprise.
import browser
import ../art/color { black, css, mix, white }
import ../art/mark { picture_width }
import ../art/sitter { Looks }
import ../art/smiles
import ../cases/case { Case }
import ../rules/motif { Motif, Part }
import ./brush { Pen, paint, trace_edge, wash, within }
import ./scans { paint_in_tones }

fn tracing(pen: Pen, case: Case, motif: Motif) {
  tint = case.painting.pigment_of(motif).color
  (dark, light) = (mix(tint, black, 0.62), mix(tint, white, 0.8))
  region = case.region(motif)
  paint_in_tones(pen, motif, region, mix(tint, 0xe6d9b8, 0.55), :tones(dark, light, dark))
  within(pen, region, () => trace_edge(pen, region, css(dark, opacity: 0.7), 0.8))
}

fn underdrawing(pen: Pen, looks: Looks) {
  wash(pen, css(0xcfc09c))
  paint(
    pen,
    sitter.figure(looks) + smiles.original(),
    palette: :tones(0x7a6848, 0xf6edd6, 0x54452c),
  )
}

// Lays the tracings over the original, with the first at the bottom.
pub fn collage(pen: Pen, case: Case, looks: Looks, motifs: [Motif]) {
  underdrawing(pen, looks)
  for motif in motifs { tracing(pen, case, motif) }
}

// The square of the picture that shows a part best, as its left, top and width.
fn close_up(part: Part) -> (F64, F64, F64) {
  match part {
    :smile => (145, 232, 110)
    :hat => (55, -35, 290)
    :scene | :prop => (0, 0, picture_width)
  }
}

pub fn thumbnail(canvas: HTMLCanvasElement, case: Case, motif: Motif) {
  pen = brush.pen_of(canvas)
  (left, top, width) = close_up(motif.part)
  pen.scale(F64(canvas.width) / width, F64(canvas.width) / width)
  pen.translate(-left, -top)
  tracing(pen, case, motif)
}

pub fn outline(pen: Pen, case: Case, motif: Motif) {
  region = case.region(motif)
  within(pen, region, () => {
    trace_edge(pen, region, css(black, opacity: 0.45), 2.1)
    trace_edge(pen, region, css(mix(case.painting.pigment_of(motif).color, white, 0.25)), 1.3)
  })
}

// Lights up all that a patch covers.
pub fn highlight(pen: Pen, case: Case, motif: Motif) {
  region = case.region(motif)
  pen.global_alpha = 0.8
  tracing(pen, case, motif)
  pen.global_alpha = 1
  within(pen, region, () => trace_edge(pen, region, css(white), 2))
}
