// Plays a case as the solver would, and tries every order against what that found. The search is
// kept apart from those of the solver and the doubts, since it checks them. The page doesn't use
// this file.
import ../cases/case { Case }
import ../rules/evidence
import ../rules/motif { Motif }
import ../rules/ordering { Pair }
import ../rules/painting { Painting }
import ../rules/probe { Probe }
import ../rules/study { Study }
import ../rules/viewing { by_eye }

// The study at the start, and then after each of the solver's probes. It's none if one is refused.
pub fn replay(case: Case) -> List<Study>? {
  var study = Study(case.painting, case.budget)
  var studies: List<Study> = [study]
  for probe in case.solution {
    study.examine(case.painting, probe) catch _ { return none }
    studies.push(study)
  }

  studies
}

pub fn pinpricks(study: Study) -> List<Probe> {
  study.probes.filter(probe => probe.tool == :pinprick)
}

// The listed smiles, or all the other listed patches. No patch of one group overlaps any of the
// other, as fairness.stet checks, so each group's orders can be tried alone.
pub fn group_of(study: Study, are_smiles: Bool) -> List<Motif> {
  study.order.filter(motif => (motif.part == :smile) == are_smiles)
}

pub fn orders_that_fit(painting: Painting, study: Study, group: [Motif]) -> List<List<Motif>> {
  seen = ([by_eye] + study.probes.filter_map(viewing.of)).flat_map(view => view.pairs(painting))
  pricks = pinpricks(study)
  orders([], group, seen).filter(order => {
    pricks.all(prick => evidence.sample_at(painting, prick.spot, order).fits)
  })
}

// Every order of `rest`, after `start`, that goes against nothing that's been seen.
fn orders(start: [Motif], rest: [Motif], seen: [Pair]) -> List<List<Motif>> {
  if rest.is_empty() { return [start] }
  rest.flat_map(next => {
    others = rest.filter(motif => motif != next)
    is_too_soon = seen.any(pair => pair.newer == next and others.has(pair.older))
    if is_too_soon { [] } else { orders(start + [next], others, seen) }
  })
}
