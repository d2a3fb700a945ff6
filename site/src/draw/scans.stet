// The whole portrait as each scan would show it. The player sees only the plates that they buy.
import browser
import ../art/color { Color, css }
import ../art/motifs { marks_of }
import ../art/sitter { Looks }
import ../art/smiles
import ../cases/case { Case }
import ../cases/outline { spot_size }
import ../cases/region { Region }
import ../rules/grid { Field }
import ../rules/motif { Motif }
import ../rules/viewing { Light }
import ./brush { Palette, Pen, clear, lay, new_sheet, paint, wash, within }

// Each unit of density lets this share of the rays through, and the film is paler for the rest.
const xray_transmission = 0.72

// Paints a patch in shades of one color. What was only painted to match is left plain.
pub fn paint_in_tones(pen: Pen, motif: Motif, region: Region, ground: Color, palette: Palette) {
  within(pen, region, () => {
    wash(pen, css(ground))
    paint(pen, marks_of(motif), palette: palette)
  })
}

// Each dense patch adds its own light, so their order makes no difference.
pub fn xray(case: Case, looks: Looks) -> Pen {
  (film, scratch) = (new_sheet(), new_sheet())
  wash(film, css(0x04080d))
  paint(film, sitter.figure(looks), palette: :tones(0x04080d, 0x1c2833, 0x22303c))
  film.global_composite_operation = :screen
  for at, patch in case.painting.patches {
    if not Light.xray.picks_up(patch.layer) { continue }
    clear(scratch)
    paint_in_tones(
      scratch,
      patch.layer.motif,
      case.regions[at],
      0x2c3843,
      :tones(0x4c6274, 0xcfe6f7, 0xffffff),
    )
    film.global_alpha = 1.0 - xray_transmission.pow(F64(patch.layer.pigment.density))
    lay(film, scratch)
  }

  film
}

// Clear pigments vanish, and where nothing blocks the way the painter's first drawing shows.
pub fn infrared(case: Case, looks: Looks) -> Pen {
  film = new_sheet()
  wash(film, css(0xd9d2c8))
  paint(
    film,
    sitter.figure(looks) + smiles.original(),
    palette: :tones(0x9a928a, 0xece6dc, 0x5c554f),
  )
  for at, patch in case.painting.patches {
    if not Light.infrared.picks_up(patch.layer) { continue }
    paint_in_tones(
      film,
      patch.layer.motif,
      case.regions[at],
      0x8b837c,
      :tones(0x181514, 0xa39a92, 0x0c0a09),
    )
  }

  film
}

// Dims what's on the canvas, and shows the film through each plate.
pub fn show_plates(pen: Pen, film: Pen, plates: [Field]) {
  wash(pen, "rgb(12 10 10 / 0.55)")
  windows = Path2D()
  for plate in plates {
    (x, y) = (F64(plate.left) * spot_size, F64(plate.top) * spot_size)
    windows.rect(x, y, F64(plate.right) * spot_size - x, F64(plate.bottom) * spot_size - y)
  }

  pen.save()
  pen.clip(windows, :nonzero)
  lay(pen, film)
  pen.restore()
}
