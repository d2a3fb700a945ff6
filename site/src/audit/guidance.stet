// Checks what the page tells a player on the way to a solution: which pairs are in doubt, and each
// doubt's outlines and shade. They're held against every order that fits. The page doesn't use this
// file.
import ../cases/case { Case }
import ../rules/doubt { Doubt }
import ../rules/evidence
import ../rules/grid { Spot, spot_count }
import ../rules/guide { Guide }
import ../rules/motif { Motif }
import ../rules/ordering { lists_before, overlap }
import ../rules/painting { Layer, Painting }
import ../rules/study { Study }
import ./playthrough { group_of, orders_that_fit, replay }

pub type Flaw =
  | probe_refused
  | doubt_misjudged(Doubt)
  | guide_unclear(Doubt)
  | shade_wasted(Doubt, Spot)

pub fn audit(case: Case) {
  studies = replay(case) else fail Flaw.probe_refused
  for study in studies[1..] {
    doubts = doubt.doubts(case.painting, study.probes, study.order)
    for are_smiles in [true, false] {
      audit_group(case.painting, study, doubts, group_of(study, are_smiles))
    }
  }
}

fn audit_group(painting: Painting, study: Study, doubts: [Doubt], group: [Motif]) {
  fitting = orders_that_fit(painting, study, group)
  for pair in pairs_in(group) {
    is_in_doubt = goes_either_way(painting, pair, fitting)
    if doubts.has(pair) != is_in_doubt { fail Flaw.doubt_misjudged(pair) }
    if not is_in_doubt { continue }
    shown = guide.of(painting, study.order, doubts, pair)
    if not is_clear(shown) { fail Flaw.guide_unclear(pair) }
    if wasted_spot(painting, shown, fitting) is some(spot) { fail Flaw.shade_wasted(pair, spot) }
  }
}

// Every two of these, each named alphabetically as a doubt is.
fn pairs_in(group: [Motif]) -> List<Doubt> {
  group.flat_map(first => {
    group.filter(other => first.label < other.label).map(second => Doubt { first, second })
  })
}

fn goes_either_way(painting: Painting, pair: Doubt, fitting: [List<Motif>]) -> Bool {
  overlap(painting.patch(pair.first), painting.patch(pair.second))
    and fitting.any(order => lists_before(order, pair.first, pair.second))
    and fitting.any(order => lists_before(order, pair.second, pair.first))
}

// Something is shaded, and no two outlines are drawn alike.
fn is_clear(shown: Guide) -> Bool {
  shown.shade.has(true)
    and Set.of(shown.outlines.map(line => line.role)).size == shown.outlines.size
}

// A shaded spot where every order that fits gives the same sample. The shade is let off if its
// legend asks for another scan, and so is a spot that has two listed patches of one pigment.
fn wasted_spot(painting: Painting, shown: Guide, fitting: [List<Motif>]) -> Spot? {
  if shown.shading == :just_one { return none }
  var tried = Set<List<Layer>>()
  for spot in 0..spot_count {
    if not shown.shade[spot] { continue }
    layers = evidence.traced_at(painting, spot, fitting[0])
    if tried.has(layers) { continue }
    has_twins = Set.of(layers.map(layer => layer.pigment)).size < layers.size
    if not has_twins and fitting.all(order => evidence.traced_at(painting, spot, order) == layers) {
      return spot
    }

    tried.add(layers)
  }

  none
}
