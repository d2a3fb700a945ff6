// Checks that a case can be won, by brute force. It takes the solver's probes and none of its
// reasoning, and goes by the checks that the page shows to the player. The page doesn't use this
// file.
import ../cases/case { Case }
import ../cases/story
import ../cases/wording { phrase }
import ../rules/doubt { Doubt }
import ../rules/evidence
import ../rules/grid { Spot, spot_count }
import ../rules/guide
import ../rules/motif { Motif }
import ../rules/ordering { Pair, lists_before, mixups }
import ../rules/painting { Layer, Painting }
import ../rules/probe { Probe }
import ../rules/study { Count, Study }
import ../rules/verdict { Seal, judge, plain_seals }
import ../rules/viewing { by_eye }

pub type Flaw =
  | repeated_motif
  | probe_refused
  | seal_out_of_reach
  | count_in_doubt
  | smile_overlaps_another_part
  | letter_names_nothing_traced
  | no_order_fits
  | wrong_order_fits(List<Motif>)
  | removal_in_doubt(List<Motif>)
  | proof_out_of_reach
  | doubt_misjudged(Doubt)
  | guide_unclear(Doubt)
  | shade_wasted(Doubt, Spot)

pub fn audit(case: Case) {
  motifs = case.painting.motifs()
  if Set.of(motifs).size < motifs.size { fail Flaw.repeated_motif }

  var study = Study(case.painting, case.budget)
  for probe in case.solution {
    study.examine(case.painting, probe) catch _ { fail Flaw.probe_refused }
  }

  seals = seals_for_the_truth(case, study)
  if not plain_seals.all(seal => seals.has(seal)) { fail Flaw.seal_out_of_reach }
  if not can_be_counted(case.painting, study) { fail Flaw.count_in_doubt }
  if not are_smiles_apart(case.painting) { fail Flaw.smile_overlaps_another_part }
  for are_smiles in [true, false] { audit_orders(case, study, are_smiles) }
  if seals != Seal.all { fail Flaw.proof_out_of_reach }
}

// Plays on as someone would who has worked it all out.
fn seals_for_the_truth(case: Case, take study: Study) -> List<Seal> {
  motifs = case.painting.motifs()
  var played = study
  for motif in reverse motifs { played.move(motif, none) }
  for motif in motifs[case.letter_age..] { played.mark(motif, true) }
  played.set_count(Count.of(motifs.size))
  played.commit()
  judge(case.painting, case.letter_age, played).seals()
}

// A patch that's still not traced has to turn up in a sample, as the only one of madder. No scan
// sees that, so no other choice of scans could add a patch to the list.
fn can_be_counted(painting: Painting, study: Study) -> Bool {
  layers = painting.patches.map(patch => patch.layer)
  layers.filter(layer => not study.order.has(layer.motif)).all(buried => {
    layers.filter(layer => layer.pigment == :madder) == [buried]
      and pinpricks(study).any(prick => painting.stack(prick.spot).has(buried))
  })
}

fn pinpricks(study: Study) -> List<Probe> { study.probes.filter(probe => probe.tool == :pinprick) }

// This lets the smiles' orders be tried apart from the other patches'.
fn are_smiles_apart(painting: Painting) -> Bool {
  painting.patches.all(a => painting.patches.all(b => {
    a.layer.motif.part != :smile or b.layer.motif.part == :smile or not ordering.overlap(a, b)
  }))
}

// Any order that fits the evidence has to be right, and has to list just the later patches after
// the one that the letter names.
fn audit_orders(case: Case, study: Study, are_smiles: Bool) {
  motifs = case.painting.motifs()
  group = study.order.filter(motif => (motif.part == :smile) == are_smiles)
  named = motifs[..case.letter_age].last_where(motif => (motif.part == :smile) == are_smiles)
    else fail Flaw.letter_names_nothing_traced
  is_in_letter = story.of(case).letter.body.any(passage => passage.text == phrase(named))
  if not is_in_letter or not group.has(named) { fail Flaw.letter_names_nothing_traced }

  fitting = orders_that_fit(case.painting, study, group)
  if fitting.is_empty() { fail Flaw.no_order_fits }
  later = motifs[case.letter_age..]
  for order in fitting {
    if not mixups(case.painting, order).is_empty() { fail Flaw.wrong_order_fits(copy order) }
    if order.any(motif => lists_before(order, named, motif) != later.has(motif)) {
      fail Flaw.removal_in_doubt(copy order)
    }
  }
}

// Checks the doubts after each of the solver's probes, against every order that fits.
pub fn audit_doubts(case: Case) {
  painting = case.painting
  var study = Study(painting, case.budget)
  for probe in case.solution {
    study.examine(painting, probe) catch _ { fail Flaw.probe_refused }
    doubts = doubt.doubts(painting, study.probes, study.order)
    for are_smiles in [true, false] {
      group = study.order.filter(motif => (motif.part == :smile) == are_smiles)
      fitting = orders_that_fit(painting, study, group)
      for first in group {
        for second in group.filter(other => first.label < other.label) {
          is_in_doubt = ordering.overlap(painting.patch(first), painting.patch(second))
            and fitting.any(order => lists_before(order, first, second))
            and fitting.any(order => lists_before(order, second, first))
          pair = Doubt { first, second }
          if doubts.has(pair) != is_in_doubt { fail Flaw.doubt_misjudged(pair) }
          if not is_in_doubt { continue }
          shown = guide.of(painting, study.order, doubts, pair)
          if not is_clear(shown) { fail Flaw.guide_unclear(pair) }
          if wasted_spot(painting, shown, fitting) is some(spot) {
            fail Flaw.shade_wasted(pair, spot)
          }
        }
      }
    }
  }
}

// Something is shaded, and no two outlines are drawn alike.
fn is_clear(shown: guide.Guide) -> Bool {
  shown.shade.has(true)
    and Set.of(shown.outlines.map(line => line.role)).size == shown.outlines.size
}

// A shaded spot where every order that fits gives the same sample. The shade is let off if its
// legend asks for another scan, and so is a spot that has two listed patches of one pigment.
fn wasted_spot(painting: Painting, shown: guide.Guide, fitting: [List<Motif>]) -> Spot? {
  if shown.shading == :just_one { return none }
  var tried = Set<List<Layer>>()
  for spot in 0..spot_count {
    if not shown.shade[spot] { continue }
    layers = evidence.traced_at(painting, spot, fitting[0])
    if tried.has(layers) { continue }
    has_twins = Set.of(layers.map(layer => layer.pigment)).size < layers.size
    if not has_twins and fitting.all(order => evidence.traced_at(painting, spot, order) == layers) {
      return spot
    }

    tried.add(layers)
  }

  none
}

fn orders_that_fit(painting: Painting, study: Study, group: [Motif]) -> List<List<Motif>> {
  seen = ([by_eye] + study.probes.filter_map(viewing.of)).flat_map(view => view.pairs(painting))
  pricks = pinpricks(study)
  orders([], group, seen).filter(order => {
    pricks.all(prick => evidence.sample_at(painting, prick.spot, order).fits)
  })
}

// Every order of `rest`, after `start`, that goes against nothing that's been seen.
fn orders(start: [Motif], rest: [Motif], seen: [Pair]) -> List<List<Motif>> {
  if rest.is_empty() { return [start] }
  rest.flat_map(next => {
    others = rest.filter(motif => motif != next)
    is_too_soon = seen.any(pair => pair.newer == next and others.has(pair.older))
    if is_too_soon { [] } else { orders(start + [next], others, seen) }
  })
}
