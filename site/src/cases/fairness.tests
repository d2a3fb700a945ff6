// Checks the solver's reasoning by brute force, with the checks that the page shows to the player.
import ../rules/evidence
import ../rules/grid { spot_count }
import ../rules/motif { Motif }
import ../rules/ordering { Pair }
import ../rules/study { Study }
import ../rules/viewing { by_eye }
import ./case { Case, CaseNumber }

// Every order of `rest`, after `start`, that goes against nothing that's been seen.
fn orders(start: [Motif], rest: [Motif], seen: [Pair]) -> List<List<Motif>> {
  if rest.is_empty() { return [start] }
  rest.flat_map(next => {
    others = rest.filter(motif => motif != next)
    is_too_soon = seen.any(pair => pair.newer == next and others.has(pair.older))
    if is_too_soon { [] } else { orders(start + [next], others, seen) }
  })
}

// Smiles overlap nothing else, so they can be tried apart from the other patches.
fn orders_that_fit(case: Case, are_smiles: Bool) -> List<List<Motif>> {
  var study = Study(case.painting, case.budget)
  for probe in case.solution { study.examine(case.painting, probe) }
  viewings = [by_eye] + case.solution.filter_map(viewing.of)
  seen = viewings.flat_map(view => view.pairs(case.painting))
  pricks = case.solution.filter(probe => probe.tool == :pinprick)
  group = study.order.filter(motif => (motif.part == :smile) == are_smiles)
  orders([], group, seen).filter(order => {
    pricks.all(prick => evidence.sample_at(case.painting, prick.spot, order).fits)
  })
}

test "any order that fits the solver's evidence is right, and agrees on what to remove" (
  number: CaseNumber,
  are_smiles: Bool,
) {
  set_time_limit(120s)
  case = case.numbered(number)
  motifs = case.painting.motifs()
  named = motifs[..case.letter_age].last_where(motif => (motif.part == :smile) == are_smiles)
    else panic("the letter names a smile and one other patch")
  fitting = orders_that_fit(case, are_smiles)
  expect not fitting.is_empty()
  for order in fitting {
    expect ordering.mixups(case.painting, order).is_empty()
    for motif in order {
      expect ordering.lists_before(order, named, motif) == motifs[case.letter_age..].has(motif)
    }
  }
}

test "a list in a true order gets no false name from a sample, however much has been traced" (
  number: CaseNumber,
) {
  set_time_limit(120s)
  case = case.numbered(number)
  var study = Study(case.painting, case.budget)
  expect_true_names(case, study.order)
  for probe in case.solution {
    if probe.tool == :pinprick { continue }
    study.examine(case.painting, probe)
    expect_true_names(case, study.order)
  }
}

// Neighboring spots mostly have the same layers, so this tries a scattering of them.
fn expect_true_names(case: Case, traced: [Motif]) {
  order = case.painting.motifs().filter(motif => traced.has(motif))
  for spot in 0..spot_count by 37 {
    bands = evidence.sample_at(case.painting, spot, order).bands
    for depth, layer in case.painting.stack(spot) {
      expect match bands[depth].source {
        :patch(motif) => motif == layer.motif
        :perhaps(motifs) => motifs.has(layer.motif) or not traced.has(layer.motif)
        :untraced => not traced.has(layer.motif)
        :unclear => false
      }
    }
  }
}
