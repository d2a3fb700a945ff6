// Small paintings made of rectangles, for which the answers can be worked out by hand.
import ./grid { Mask, Spot, column_of, row_of, spot_at, spot_count }
import ./motif { Motif }
import ./painting { Layer, Painting, Patch }
import ./pigment { Pigment }

// A patch that covers these columns, in the top 20 rows.
pub fn strip(motif: Motif, pigment: Pigment, from: Int, to: Int) -> Patch {
  area: Mask = List.filled_by(spot_count, at => from <= column_of(at) < to and row_of(at) < 20)
  Patch { layer: Layer { motif, pigment }, area, figure: area, design: area }
}

pub fn in_column(column: Int) -> Spot { spot_at(column, 10) }

// Columns:  0    10   20   30   40   50   60   70   80
// frown                                   [---------]  vermilion
// turban              [---------]                      Naples yellow
// crown          [---------]                           bone black
// sea       [-----------------------------]            lead white
pub fn four_strips() -> Painting {
  Painting {
    patches: [
      strip(:sea, :lead_white, 0, 60),
      strip(:crown, :bone_black, 10, 30),
      strip(:turban, :naples_yellow, 20, 40),
      strip(:frown, :vermilion, 60, 80),
    ],
  }
}
