import ../rules/grid { Mask, spot_count }
import ../rules/ordering { overlap }

fn painted(motif: Motif, earlier: [Motif]) -> Patch {
  patch_of(Layer { motif, pigment: :lead_white }, region_of(motif, earlier))
}

fn is_within(inner: Mask, outer: Mask) -> Bool {
  List.filled_by(spot_count, at => at).all(at => outer[at] or not inner[at])
}

test "a new smile or hat covers the whole of the last one" {
  for part in [motif.Part.smile, :hat] {
    motifs = Motif.all.filter(motif => motif.part == part)
    for first in motifs {
      old_figure = painted(first, []).figure
      for second in motifs { expect is_within(old_figure, painted(second, [first]).area) }
    }
  }
}

test "a background goes around the hat, but over the paint beside it" {
  hat = painted(:crown, [])
  sea = painted(:sea, [:crown])
  expect overlap(hat, sea)
  expect not overlap(Patch { ..hat, area: hat.figure }, sea)
}

test "a smile overlaps nothing but other smiles" {
  all_smiles = Motif.all.filter(motif => motif.part == :smile)
  others = Motif.all.filter(motif => motif.part != :smile).map(motif => painted(motif, []))
  for smile in all_smiles.map(motif => painted(motif, [])) {
    expect not others.any(other => overlap(smile, other))
  }
}
