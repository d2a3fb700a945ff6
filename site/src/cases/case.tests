import ../rules/study { Study }
import ../rules/verdict

// Saved games name their case by its number alone, so a number must keep its painting.
test "the first case is the one that it's always been" {
  first = numbered(1)
  expect first.painting.motifs() == [:volcano, :smirk, :straw_hat, :tongue, :frigate, :crown]
  expect first.letter_age == 3 and first.budget == 15
  expect numbered(8).painting.motifs()[8..] == [:top_hat, :straw_hat, :tapestry]
}

test "a case can be won outright within its budget" (number: CaseNumber) {
  set_time_limit(120s)
  case = numbered(number)
  motifs = case.painting.motifs()
  var study = Study(case.painting, case.budget)
  for probe in case.solution { study.examine(case.painting, probe) }
  for motif in reverse motifs { study.move(motif, none) }
  for motif in motifs[case.letter_age..] { study.mark(motif, true) }
  study.set_count(motifs.size)
  study.commit()
  expect verdict.judge(case.painting, case.letter_age, study).seals() == verdict.Seal.all
  expect study.order.size >= motifs.size - 1
}

fn seals_after_losing(number: CaseNumber, lost: [Motif]) -> List<verdict.Seal> {
  case = numbered(number)
  var study = Study(case.painting, case.budget)
  for probe in case.solution { study.examine(case.painting, probe) }
  for motif in lost + case.painting.motifs()[case.letter_age..] { study.mark(motif, true) }
  study.commit()
  verdict.judge(case.painting, case.letter_age, study).seals()
}

test "the face isn't uncovered if an older hat pokes out, or the bare wall shows through" {
  expect not seals_after_losing(964, [:tricorn]).has(:face)

  // The library went around the plumed hat, and the turban painted that out.
  expect not seals_after_losing(309, [:volcano, :plumed_hat, :turban]).has(:face)
  expect seals_after_losing(309, [:volcano, :plumed_hat]).has(:face)
}

test "twins and untraceable patches are kept out of the first cases" {
  for number in 1..=3 {
    case = numbered(number)
    solution = solver.solve(case.painting) else panic("every case has a solution")
    expect solution.traced == case.painting.motifs() and not has_twins(case.painting)
  }
}

test "a patch that can't be traced is always madder, and older than the letter" {
  var buried_madders = 0
  for number in 6..=20 {
    case = numbered(number)
    solution = solver.solve(case.painting) else panic("every case has a solution")
    for at, patch in case.painting.patches {
      if solution.traced.has(patch.layer.motif) { continue }
      expect patch.layer.pigment == :madder and at < case.letter_age
      buried_madders += 1
    }
  }

  expect buried_madders > 0
}

test "the search gives up at its limit, and the number that needs most tries is well within it" {
  expect search(6570, 24) is none
  expect search(6570, 25)?.painting == numbered(6570).painting
}
