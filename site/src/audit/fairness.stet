// Checks that a case can be won, by brute force. It takes the solver's probes and none of its
// reasoning, and goes by the checks that the page shows to the player. The page doesn't use this
// file.
import ../cases/case { Case }
import ../cases/story
import ../cases/wording { phrase }
import ../rules/motif { Motif }
import ../rules/ordering { lists_before, mixups }
import ../rules/painting { Painting }
import ../rules/study { Count, Study }
import ../rules/verdict { Seal, judge, plain_seals }
import ./playthrough { group_of, orders_that_fit, pinpricks, replay }

pub type Flaw =
  | repeated_motif
  | probe_refused
  | seal_out_of_reach
  | count_in_doubt
  | smile_overlaps_another_part
  | letter_names_nothing_traced
  | no_order_fits
  | wrong_order_fits(List<Motif>)
  | removal_in_doubt(List<Motif>)
  | proof_out_of_reach

pub fn audit(case: Case) {
  motifs = case.painting.motifs()
  if Set.of(motifs).size < motifs.size { fail Flaw.repeated_motif }

  studies = replay(case) else fail Flaw.probe_refused
  study = studies[case.solution.size]
  seals = seals_for_the_truth(case, study)
  if not plain_seals.all(seal => seals.has(seal)) { fail Flaw.seal_out_of_reach }
  if not can_be_counted(case.painting, study) { fail Flaw.count_in_doubt }
  if not are_smiles_apart(case.painting) { fail Flaw.smile_overlaps_another_part }
  for are_smiles in [true, false] { audit_orders(case, study, are_smiles) }
  if seals != Seal.all { fail Flaw.proof_out_of_reach }
}

// Plays on as someone would who has worked it all out.
fn seals_for_the_truth(case: Case, take study: Study) -> List<Seal> {
  motifs = case.painting.motifs()
  var played = study
  for motif in reverse motifs { played.move(motif, none) }
  for motif in motifs[case.letter_age..] { played.mark(motif, true) }
  played.set_count(Count.of(motifs.size))
  played.commit()
  judge(case.painting, case.letter_age, played).seals()
}

// A patch that's still not traced has to turn up in a sample, as the only one of madder. No scan
// sees that, so no other choice of scans could add a patch to the list.
fn can_be_counted(painting: Painting, study: Study) -> Bool {
  layers = painting.patches.map(patch => patch.layer)
  layers.filter(layer => not study.order.has(layer.motif)).all(buried => {
    layers.filter(layer => layer.pigment == :madder) == [buried]
      and pinpricks(study).any(prick => painting.stack(prick.spot).has(buried))
  })
}

// This lets the smiles' orders be tried apart from the other patches'.
fn are_smiles_apart(painting: Painting) -> Bool {
  painting.patches.all(a => painting.patches.all(b => {
    a.layer.motif.part != :smile or b.layer.motif.part == :smile or not ordering.overlap(a, b)
  }))
}

// Any order that fits the evidence has to be right, and has to list just the later patches after
// the one that the letter names.
fn audit_orders(case: Case, study: Study, are_smiles: Bool) {
  motifs = case.painting.motifs()
  group = group_of(study, are_smiles)
  named = motifs[..case.letter_age].last_where(motif => (motif.part == :smile) == are_smiles)
    else fail Flaw.letter_names_nothing_traced
  is_in_letter = story.of(case).letter.body.any(passage => passage.text == phrase(named))
  if not is_in_letter or not group.has(named) { fail Flaw.letter_names_nothing_traced }

  fitting = orders_that_fit(case.painting, study, group)
  if fitting.is_empty() { fail Flaw.no_order_fits }
  later = motifs[case.letter_age..]
  for order in fitting {
    if not mixups(case.painting, order).is_empty() { fail Flaw.wrong_order_fits(copy order) }
    if order.any(motif => lists_before(order, named, motif) != later.has(motif)) {
      fail Flaw.removal_in_doubt(copy order)
    }
  }
}
