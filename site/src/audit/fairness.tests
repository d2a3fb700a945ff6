import ../cases/case { CaseNumber }
import ../rules/evidence
import ../rules/fixtures { strip }
import ../rules/grid { spot_count }
import ../rules/probe { Tool }

// slow/every_case.stet tries every number.
test "a case can be won, and any order that fits its evidence is right" (number: CaseNumber) {
  set_time_limit(120s)
  expect audit(case.numbered(number)) succeeds
}

test "the same goes for the first cases, which most players meet" {
  set_time_limit(120s)
  expect audit(case.numbered(each(1..=30))) succeeds
}

fn without(fair: Case, tool: Tool) -> Case {
  Case { ..fair, solution: fair.solution.filter(probe => probe.tool != tool) }
}

test "the audit notices each way in which a case can be unfair" {
  first = case.numbered(1)
  expect audit(Case { ..first, budget: 8 }) fails Flaw.probe_refused
  expect audit(without(first, :xray)) fails Flaw.seal_out_of_reach
  expect audit(without(first, :infrared)) fails Flaw.count_in_doubt
  expect audit(without(first, :pinprick)) fails Flaw.wrong_order_fits(_)

  var changed = copy first
  changed.painting.patches[3].area[0] = true
  expect audit(changed) fails Flaw.smile_overlaps_another_part
  changed.painting.patches[3].layer.motif = :smirk
  expect audit(changed) fails Flaw.repeated_motif
}

test "a letter is no use if a patch could have come before it or after" {
  patches: List<painting.Patch> = [
    strip(:grin, :madder, 0, 10),
    strip(:sea, :madder, 20, 50),
    strip(:crown, :madder, 30, 40),
    strip(:column, :madder, 60, 80),
  ]
  apart = Case { ..case.numbered(1), painting: Painting { patches }, solution: [], letter_age: 3 }
  expect audit(apart) fails Flaw.removal_in_doubt(_)
}

test "a list in a true order gets no false name from a sample, however much has been traced" (
  number: CaseNumber,
) {
  set_time_limit(120s)
  case = case.numbered(number)
  var study = Study(case.painting, case.budget)
  expect_true_names(case, study.order)
  for probe in case.solution {
    if probe.tool == :pinprick { continue }
    study.examine(case.painting, probe)
    expect_true_names(case, study.order)
  }
}

// Neighboring spots mostly have the same layers, so this tries a scattering of them.
fn expect_true_names(case: Case, traced: [Motif]) {
  order = case.painting.motifs().filter(motif => traced.has(motif))
  for spot in 0..spot_count by 37 {
    bands = evidence.sample_at(case.painting, spot, order).bands
    for depth, layer in case.painting.stack(spot) {
      expect match bands[depth].source {
        :patch(motif) => motif == layer.motif
        :perhaps(motifs) => motifs.has(layer.motif) or not traced.has(layer.motif)
        :untraced => not traced.has(layer.motif)
        :unclear => false
      }
    }
  }
}
