// Works out what each repainting covered, which depends on what the painter found there.
import ../art/mark { Mark }
import ../art/motifs { marks_of }
import ../art/sitter
import ../art/smiles
import ../rules/motif { Motif }
import ../rules/painting { Layer, Patch }
import ./outline { Point, Polygon, flatten, mask_of, wrap }

// All that's inside `outline`, apart from the `spared` shapes that the painter went around.
pub data Region { outline: Polygon, spared: List<Polygon> = [] }

const hat_margin = 16.0
const smile_margin = 9.0

// A new smile or hat has to paint out the last one, and a background is painted around the sitter
// and whatever hat she has on.
pub fn region_of(motif: Motif, earlier: [Motif]) -> Region {
  marks = marks_of(motif)
  last_hat = earlier.last_where(other => other.part == :hat).map(marks_of) else []
  last_smile =
    earlier.last_where(other => other.part == :smile).map(marks_of) else smiles.original()
  match motif.part {
    :smile => Region { outline: wrap(points_of(marks + last_smile), smile_margin) }
    :hat => Region { outline: wrap(points_of(solids(marks + last_hat)), hat_margin) }
    :scene | :prop => Region {
      outline: silhouette(marks)[0],
      spared: silhouette(sitter.figure(sitter.any_looks) + last_hat),
    }
  }
}

pub fn patch_of(layer: Layer, region: Region) -> Patch {
  area = mask_of([region.outline], spared: region.spared)
  if layer.motif.part is :scene | :prop {
    design = mask_of([region.outline], spared: silhouette(sitter.figure(sitter.any_looks)))
    return Patch { layer, area, figure: area, design }
  }

  figure = mask_of(silhouette(marks_of(layer.motif)))
  Patch { layer, area, figure, design: figure }
}

fn solids(marks: [Mark]) -> List<Mark> { marks.filter(mark => mark.touch == :solid) }

fn silhouette(marks: [Mark]) -> List<Polygon> { solids(marks).flat_map(mark => flatten(mark.path)) }

fn points_of(marks: [Mark]) -> List<Point> {
  marks.flat_map(mark => flatten(mark.path)).flat_map(polygon => polygon)
}
