import ./fixtures { band }
import ./probe { aimed }

// At the time of the letter, the turban had been painted over the crown.
fn portrait() -> Painting {
  Painting {
    patches: [
      band(:crown, :lead_white, 0, 30),
      band(:turban, :vermilion, 0, 30),
      band(:tricorn, :naples_yellow, 0, 30),
      band(:frown, :madder, 60, 80),
    ],
  }
}

fn scanned() -> Study {
  var study = Study(portrait(), 3)
  study.examine(portrait(), aimed(:xray, 0))
  study
}

fn after_removing(motifs: [Motif]) -> Verdict {
  var study = scanned()
  for motif in motifs { study.mark(motif, true) }
  study.commit()
  judge(portrait(), 2, study)
}

test "a faultless study earns every seal" {
  var study = scanned()
  study.move(:crown, none)
  study.set_count(4)
  study.mark(:tricorn, true)
  study.mark(:frown, true)
  study.commit()
  expect judge(portrait(), 2, study).seals() == [:face, :care, :order, :count]
}

test "one later patch that's left on hides the face" {
  verdict = after_removing([:tricorn])
  expect verdict.seals() == [:care] and verdict.left_on == [:frown]
  expect verdict.mixups == [Pair { older: :crown, newer: :turban }]
}

test "removing a buried older patch is careless, but leaves the face" {
  verdict = after_removing([:tricorn, :frown, :crown])
  expect verdict.seals() == [:face] and verdict.lost == [:crown]
}

test "going one layer too deep loses the face for good" {
  verdict = after_removing([:tricorn, :frown, :turban])
  expect verdict.seals().is_empty() and verdict.lost == [:turban]
}

test "the count has to be exact" (count: study.Count) {
  var guessed = scanned()
  guessed.set_count(count)
  expect judge(portrait(), 2, guessed).earns(:count) == (count == 4)
}
