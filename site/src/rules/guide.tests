import ../cases/case
import ../cases/fixtures as cases_fixtures { examined, hat, mouth }
import ./doubt
import ./fixtures { in_column, strip }
import ./grid { spot_at }
import ./probe { Probe, aimed }

fn in_case(number: case.CaseNumber, first: Motif, second: Motif) -> Guide {
  painting = case.numbered(number).painting
  of(painting, painting.motifs(), [], Doubt { first, second })
}

fn outlined(guide: Guide) -> List<Motif> { guide.outlines.map(outline => outline.motif) }

test "the shade is where both patches lie" {
  guide = in_case(1, :frigate, :volcano)
  expect outlined(guide) == [:frigate, :volcano] and guide.shade[hat]
  expect not guide.shade[spot_at(5, 50)] and not guide.shade[mouth]
}

test "a patch that could be taken for one of the pair is outlined too" {
  guide = in_case(6, :frigate, :tapestry)
  expect outlined(guide) == [:frigate, :tapestry, :fools_cap]
  expect guide.shade[spot_at(56, 18)] and not guide.shade[hat]
}

test "for two patches of one pigment and no other doubt, the shade is where just one lies" {
  guide = in_case(8, :plumed_hat, :top_hat)
  expect guide.shading == :just_one and guide.shade[spot_at(27, 5)] and not guide.shade[hat]
}

test "a twin has to be listed, and to overlap the very patch whose pigment it has" {
  painting = Painting {
    patches: [
      strip(:crown, :lead_white, 0, 30),
      strip(:sea, :vermilion, 20, 60),
      strip(:turban, :lead_white, 40, 50),
      strip(:column, :vermilion, 50, 70),
      strip(:tricorn, :lead_white, 0, 10),
    ],
  }

  doubt = Doubt { first: :crown, second: :sea }
  expect of(painting, painting.motifs(), [doubt], doubt).outlines[2..] == [
    Outline { motif: :tricorn, role: :twin_of_first },
    Outline { motif: :column, role: :twin_of_second },
  ]
  unlisted = of(painting, [:crown, :sea, :turban], [doubt], doubt)
  expect outlined(unlisted) == [:crown, :sea]
  expect [19, 20, 29, 30].map(column => unlisted.shade[in_column(column)])
    == [false, true, true, false]
}

fn guide_after(number: case.CaseNumber, probes: [Probe], chosen: Doubt) -> Guide {
  (painting, study) = (case.numbered(number).painting, examined(number, probes))
  of(painting, study.order, doubt.doubts(painting, study.probes, study.order), chosen)
}

fn shaded(guide: Guide) -> Int { guide.shade.count(is_shaded => is_shaded) }

test "for one pigment, the shade needs another that's in doubt there, and follows each prick" {
  chosen = Doubt { first: :column, second: :crown }
  bought = [aimed(:infrared, hat), aimed(:xray, hat), aimed(:xray, mouth), aimed(:pinprick, hat)]
  guide = guide_after(143, bought, chosen)
  expect shaded(guide) == 1935 and guide.shade[spot_at(10, 60)] and guide.shade[spot_at(40, 10)]
  expect not [hat, spot_at(40, 32), spot_at(15, 30)].any(spot => guide.shade[spot])

  next = guide_after(143, bought + [aimed(:pinprick, spot_at(10, 60))], chosen)
  expect shaded(next) == 666 and next.shade[spot_at(40, 10)] and not next.shade[spot_at(10, 60)]
}

test "with no such spot, the shade is wherever just one lies" {
  chosen = Doubt { first: :garden, second: :window }
  guide =
    guide_after(23, [aimed(:xray, mouth), aimed(:infrared, hat), aimed(:pinprick, hat)], chosen)
  expect guide.shading == :just_one
  expect shaded(guide) == 3136 and guide.shade[spot_at(5, 50)] and not guide.shade[spot_at(70, 20)]
}

test "a go-between has another pigment, and is in doubt with the one of the pair that it lies with" {
  painting = Painting {
    patches: [
      strip(:crown, :lead_white, 0, 50),
      strip(:sea, :lead_white, 40, 80),
      strip(:column, :vermilion, 0, 10),
      strip(:tricorn, :lead_white, 10, 20),
      strip(:turban, :vermilion, 30, 60),
      strip(:window, :vermilion, 70, 80),
    ],
  }

  pairs: List<(Motif, Motif)> = [
    (:crown, :sea), (:column, :crown), (:crown, :tricorn), (:sea, :turban),
  ]
  doubts = pairs.map(((first, second)) => Doubt { first, second })
  guide = of(painting, painting.motifs(), doubts, doubts[0])
  expect [5, 15, 25, 35, 45, 55, 65, 75].filter(column => guide.shade[in_column(column)]) == [5, 55]
}
