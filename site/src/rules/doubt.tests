import random
import ../cases/case
import ../cases/fixtures as cases_fixtures { examined, hat, mouth }
import ./fixtures { in_column, strip }
import ./grid { spot_at }
import ./ordering { lists_before }
import ./pigment { Pigment }
import ./probe { Tool, aimed }
import ./viewing { by_eye }
import ./evidence

fn doubts_after(number: case.CaseNumber, probes: [Probe]) -> List<Text> {
  study = examined(number, probes)
  doubts(case.numbered(number).painting, study.probes, study.order).map(doubt => doubt.label())
}

test "scans raise doubts, and a pinprick settles them, whichever comes first" {
  scans = [aimed(:xray, hat), aimed(:xray, mouth), aimed(:infrared, hat)]
  expect doubts_after(1, []) == []
  expect doubts_after(1, scans[..1]) == ["Frigate and Volcano"]
  expect doubts_after(1, scans)
    == ["Frigate and Straw hat", "Frigate and Volcano", "Straw hat and Volcano"]
  expect doubts_after(1, scans + [aimed(:pinprick, hat)]) == []
  for bought in 0..=3 {
    expect doubts_after(1, [aimed(:pinprick, hat)] + scans[..bought]) == []
  }
}

test "a sample through two patches of one pigment leaves them in doubt, and one that misses may not" {
  probes = [aimed(:xray, hat), aimed(:xray, mouth), aimed(:infrared, mouth), aimed(:pinprick, hat)]
  expect doubts_after(8, probes).size == 7 and doubts_after(8, probes).has("Plumed hat and Top hat")
  expect doubts_after(8, probes + [aimed(:pinprick, spot_at(27, 5))]) == [
    "Beauty spot and Frown",
    "Fool's cap and Open sea",
    "Open sea and Plumed hat",
    "Top hat and Window",
  ]
}

// The frown hides the rest from the eye, and isn't listed.
test "a band that hasn't been traced can leave a pair in doubt that a sample went through" {
  patches: List<painting.Patch> = [
    strip(:sea, :lead_white, 0, 40),
    strip(:crown, :vermilion, 0, 40),
    strip(:turban, :lead_white, 0, 20),
    strip(:frown, :madder, 0, 40),
  ]
  listed = [Motif.sea, :crown]
  expect doubts(Painting { patches }, [aimed(:pinprick, in_column(10))], listed)
    == [Doubt { first: :crown, second: :sea }]
  expect doubts(Painting { patches }, [aimed(:pinprick, in_column(30))], listed) == []
}

test "a listed patch that the painting doesn't have is in no doubt" {
  expect doubts(fixtures.four_strips(), [], Motif.all)
    == doubts(fixtures.four_strips(), [], fixtures.four_strips().motifs())
}

fn every_order(motifs: [Motif]) -> List<List<Motif>> {
  if motifs.is_empty() { return [[]] }
  motifs.flat_map(oldest => {
    every_order(motifs.filter(motif => motif != oldest)).map(rest => [oldest] + rest)
  })
}

// This tries every order, by the checks that the page shows. It's kept apart from the search in
// clues.stet, since it checks that.
fn slow_doubts(painting: Painting, probes: [Probe], listed: [Motif]) -> List<Text> {
  seen = ([by_eye] + probes.filter_map(viewing.of)).flat_map(view => view.pairs(painting))
  fitting = every_order(listed).filter(order => {
    probes.all(probe => {
      probe.tool != :pinprick or evidence.sample_at(painting, probe.spot, order).fits
    }) and evidence.conflict(seen, order) is none
  })

  var names = List<Text>()
  for one in listed {
    for other in listed {
      if one.label < other.label
          and fitting.any(order => lists_before(order, one, other))
          and fitting.any(order => lists_before(order, other, one))
          and overlap(painting.patch(one), painting.patch(other)) {
        names.push("{one.label} and {other.label}")
      }
    }
  }

  names.sorted()
}

// With three pigments among six patches, most samples have twins and bands that aren't listed.
test "the doubts are those that trying every order finds" (seed: u32) {
  set_time_limit(120s)
  var rng = random.new(seed)
  motifs = rng.sample(Motif.all, 6)
  var patches = List<painting.Patch>(), probes = List<Probe>()
  for motif in motifs {
    pigment = [Pigment.lead_white, :vermilion, :azurite][rng.below(3)]
    from = 10 * rng.below(4)
    patches.push(strip(motif, pigment, from, from + 10 * rng.between(1, 5)))
  }

  // This hides most of them from the eye.
  patches[5] = strip(motifs[5], :vermilion, 0, 10 * rng.between(4, 8))
  for _ in 0..rng.below(4) {
    tool = [Tool.pinprick, :pinprick, :pinprick, :infrared][rng.below(4)]
    probes.push(aimed(tool, in_column(rng.below(60))))
  }

  listed = rng.sample(motifs, rng.between(3, 6))
  expect doubts(Painting { patches }, probes, listed).map(doubt => doubt.label())
    == slow_doubts(Painting { patches }, probes, listed)
}
