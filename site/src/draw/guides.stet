// Draws a doubt that's been chosen: its patches' outlines, over the shade that says where to prick.
import browser
import ../art/color { black, css }
import ../cases/case { Case }
import ../cases/outline { middle_of, spot_size }
import ../rules/grid { Mask, columns, rows }
import ../rules/guide { Guide, Role }
import ./brush { Pen, stroke, trace_edge, wash, within }

// Lines differ in both color and dashes, and not by pigment, since their patches may share one.
pub table color_of(role: Role) -> Literal {
  :first          => "#ffffff"
  :second         => "#2ee6ff"
  :twin_of_first  => "#ffb020"
  :twin_of_second => "#8cff5a"
}

// The lengths of the dashes and the gaps. Where two edges run together, one shows through the gaps.
pub fn dashes_of(role: Role) -> List<Int> {
  match role {
    :first => []
    :second => [10, 7]
    :twin_of_first => [3, 4]
    :twin_of_second => [8, 4, 2, 4]
  }
}

const shade_color = 0xff2fd0

pub fn draw(pen: Pen, case: Case, guide: Guide) {
  shade(pen, guide.shade)
  for line in guide.outlines {
    region = case.region(line.motif)
    within(pen, region, () => {
      pen.line_cap = :butt
      pen.set_line_dash(dashes_of(line.role))
      trace_edge(pen, region, css(black, opacity: 0.75), 2.9)
      trace_edge(pen, region, color_of(line.role), 2)
    })
  }
}

// This goes by whole spots, as the needle does, so it's exact even along an edge.
fn shade(pen: Pen, spots: Mask) {
  (area, hatching) = (Path2D(), Path2D())
  for spot, is_shaded in spots {
    if not is_shaded { continue }
    middle = middle_of(spot)
    area.rect(middle.x - spot_size / 2.0, middle.y - spot_size / 2.0, spot_size, spot_size)
  }

  for diagonal in 0..columns + rows by 2 {
    hatching.move_to(F64(diagonal) * spot_size, 0)
    hatching.line_to(0, F64(diagonal) * spot_size)
  }

  pen.save()
  pen.clip(area, :nonzero)
  wash(pen, css(shade_color, opacity: 0.45))
  stroke(pen, hatching, css(shade_color), 1.4)
  pen.restore()
}
