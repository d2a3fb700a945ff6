import ./fixtures { in_column, strip }
import ./probe { Probe, aimed }

// At the time of the letter, the turban had been painted over the crown.
fn portrait() -> Painting {
  Painting {
    patches: [
      strip(:crown, :lead_white, 0, 30),
      strip(:turban, :vermilion, 0, 30),
      strip(:tricorn, :naples_yellow, 0, 30),
      strip(:frown, :madder, 60, 80),
    ],
  }
}

fn scanned() -> Study {
  var study = Study(portrait(), 3)
  study.examine(portrait(), aimed(:xray, 0))
  study
}

fn after_removing(motifs: [Motif]) -> Verdict {
  var study = scanned()
  for motif in motifs { study.mark(motif, true) }
  study.commit()
  judge(portrait(), 2, study)
}

test "a faultless guess earns every seal but the proof" {
  var study = scanned()
  study.move(:crown, none)
  study.set_count(4)
  study.mark(:tricorn, true)
  study.mark(:frown, true)
  study.commit()
  expect judge(portrait(), 2, study).seals() == [:face, :care, :order, :count]
}

test "one later patch that's left on hides the face" {
  verdict = after_removing([:tricorn])
  expect verdict.seals() == [:care] and verdict.left_on == [:frown]
  expect verdict.mixups == [Pair { older: :crown, newer: :turban }]
}

test "removing a buried older patch is careless, but leaves the face" {
  verdict = after_removing([:tricorn, :frown, :crown])
  expect verdict.seals() == [:face] and verdict.lost == [:crown]
}

test "going one layer too deep loses the face for good" {
  verdict = after_removing([:tricorn, :frown, :turban])
  expect verdict.seals().is_empty() and verdict.lost == [:turban]
}

test "the count has to be exact" (count: study.Count) {
  var guessed = scanned()
  guessed.set_count(count)
  expect judge(portrait(), 2, guessed).earns(:count) == (count == 4)
}

// The eye sees only the tricorn. No scan sees the sea, which reaches further than the two hats.
fn with_madder() -> Painting {
  Painting {
    patches: [
      strip(:sea, :madder, 20, 50),
      strip(:crown, :lead_white, 0, 30),
      strip(:turban, :vermilion, 0, 30),
      strip(:tricorn, :naples_yellow, 0, 50),
    ],
  }
}

// The list is put in a true order, and the count is right.
fn worked_out(probes: [Probe]) -> Study {
  var study = Study(with_madder(), 9)
  for probe in probes { study.examine(with_madder(), probe) }
  study.move(:crown, none)
  study.set_count(4)
  study
}

const xray = aimed(:xray, 0)

fn prick(column: Int) -> Probe { aimed(:pinprick, in_column(column)) }

test "a proof needs no doubts, every patch traced, and a sample through the buried madder" {
  expect judge(with_madder(), 2, worked_out([xray, prick(25)])).earns(:proof)

  guessed = judge(with_madder(), 2, worked_out([xray, prick(40)]))
  expect not guessed.earns(:proof) and guessed.doubts == [Doubt { first: :crown, second: :turban }]

  // The X-ray is aimed at the sea, which doesn't count as sampling it.
  missed = judge(with_madder(), 2, worked_out([xray, prick(10)]))
  expect not missed.earns(:proof) and missed.unsampled == [:sea] and missed.untraced == []

  unscanned = judge(with_madder(), 2, worked_out([prick(25)]))
  expect not unscanned.earns(:proof) and unscanned.untraced == [:crown, :turban]
  expect unscanned.doubts == [] and unscanned.unsampled == []
}

test "a proof needs the order and the count, whatever is removed" {
  var study = worked_out([xray, prick(25)])
  slip = each(0..3)
  match slip {
    0 => study.mark(:crown, true)
    1 => study.move(:turban, none)
    else => study.set_count(3)
  }

  study.commit()
  expect judge(with_madder(), 2, study).earns(:proof) == (slip == 0)
}
