// If one of these fails, the change would repaint portraits under people's saved games.
import ../cases/region { patch_of, region_of }
import ../rules/motif { Motif }
import ../rules/painting { Layer }

// slow/every_case.stet checks the other runs.
test "the first hundred cases, and a spread of the rest, are as they've always been" {
  set_time_limit(120s)
  run = each(0, 1, 2, 3, 80, 160, 240, 320, run_count - 1)
  expect fingerprint(cases_in(run)) == pin_of(run)
}

test "there's a pin for every run, and the runs end with the last case" {
  expect pinned.words().list().size == run_count
  expect cases_in(run_count - 1).last()?.number == case.last_number
}

// A patch's shape depends on its motif, and on the last smile or hat before it.
test "every shape that a patch can take is as it's always been" {
  set_time_limit(120s)
  var shapes = List<Text>()
  for motif in Motif.all {
    befores = Motif.all.filter(other => {
      other.part == (if motif.part == :smile { :smile } else { :hat })
    })

    for earlier in [List<Motif>()] + befores.map(before => List.filled(1, before)) {
      shapes.push(shape_of(patch_of(Layer { motif, pigment: :madder }, region_of(motif, earlier))))
    }
  }

  expect shapes.size == 225 and digest(shapes) == "136507e0"
}

test "a fingerprint notices a pigment, one spot of a shape, the letter and the budget" {
  first = case.numbered(1)
  var changed = copy first
  match each(0..6) {
    0 => changed.painting.patches[2].layer.pigment = :azurite
    1 => changed.painting.patches[2].area[0] = true
    2 => changed.painting.patches[2].figure[0] = true
    3 => changed.painting.patches.swap(0, 1)
    4 => changed.letter_age += 1
    else => changed.budget += 1
  }

  expect fingerprint([changed]) != fingerprint([first])
}
