// The portrait by daylight. Each patch is painted once, on a sheet of its own, and a version of the
// portrait is some of those sheets laid over the original.
import browser
import ../art/color { css }
import ../art/mark
import ../art/motifs { marks_of }
import ../art/sitter { Looks }
import ../art/smiles
import ../cases/case { Case }
import ../rules/motif { Motif }
import ./brush { Pen, lay, new_sheet, paint, wash, within }
import ./swab { Track }
import ./varnish

pub data Sheet { motif: Motif, pen: Pen }

// `patches` is in the painting's order.
pub data Oils { original: Pen, patches: List<Sheet>, varnish: Pen, scratch: Pen }

pub fn Oils.new(case: Case, looks: Looks) -> Oils {
  figure = new_sheet()
  paint(figure, sitter.figure(looks))

  // This is all that stood behind the sitter at the time, which a hat's painter had to match.
  scenery = new_sheet()
  paint(scenery, sitter.plain_wall())

  original = new_sheet()
  lay(original, scenery)
  lay(original, figure)
  paint(original, smiles.original())

  var patches = List<Sheet>()
  for at, patch in case.painting.patches {
    (motif, pen) = (patch.layer.motif, new_sheet())
    is_background = motif.part is :scene | :prop
    if is_background { paint(scenery, marks_of(motif)) }
    within(pen, case.regions[at], () => {
      lay(pen, scenery)
      if not is_background {
        lay(pen, figure)
        paint(pen, marks_of(motif))
      }

      // The pigment underneath has come through a little, so a sharp eye can find the patch's edge.
      wash(pen, css(patch.layer.pigment.color, opacity: 0.035))
    })

    patches.push(Sheet { motif, pen })
  }

  Oils { original, patches, varnish: varnish.sheet(), scratch: new_sheet() }
}

pub fn Oils.draw(self, pen: Pen, removed: [Motif]) {
  lay(pen, @original)
  for sheet in @patches {
    if not removed.has(sheet.motif) { lay(pen, sheet.pen) }
  }

  lay(pen, @varnish)
}

// Part of the way through a removal, when `going` is being rubbed off.
pub fn Oils.draw_cleaning(self, pen: Pen, removed: [Motif], going: Motif, rubbed: Track) {
  lay(pen, @original)
  for sheet in @patches {
    if sheet.motif == going {
      swab.lay_rubbed(pen, sheet.pen, @scratch, rubbed)
    } else if not removed.has(sheet.motif) {
      lay(pen, sheet.pen)
    }
  }

  lay(pen, @varnish)
  swab.draw(pen, rubbed)
}

// Every sheet at once, tipped back and lifted apart, with the original at the bottom.
pub fn Oils.draw_apart(self, pen: Pen) {
  wash(pen, css(0x15140f))
  sheets = [@original] + @patches.map(sheet => sheet.pen)
  gap = 330.0 / F64(@patches.size)
  edge = Path2D(mark.whole_picture())
  for level, sheet in sheets {
    pen.save()
    pen.transform(0.6, 0.07, -0.24, 0.235, 140, 342.0 - gap * F64(level))
    brush.fill(pen, edge, "rgb(255 245 220 / 0.05)")
    pen.shadow_color = "rgb(0 0 0 / 0.6)"
    pen.shadow_blur = 16
    pen.shadow_offset_y = 10
    lay(pen, sheet)
    brush.stroke(pen, edge, "rgb(255 245 220 / 0.35)", 1.5)
    pen.restore()
  }
}
