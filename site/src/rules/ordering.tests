import random
import ./fixtures { four_strips, in_column, strip }
import ./pigment { Pigment }

test "a patch that overlaps nothing may be listed anywhere" {
  expect mixups(four_strips(), [:sea, :crown, :turban, :frown]).is_empty()
  expect mixups(four_strips(), [:frown, :sea, :crown, :turban]).is_empty()
  expect mixups(four_strips(), [:sea, :crown, :frown, :turban]).is_empty()
}

test "overlapping patches that are the wrong way round are named" {
  expect mixups(four_strips(), [:sea, :turban, :crown]) == [Pair { older: :crown, newer: :turban }]
  expect mixups(four_strips(), [:turban, :crown, :sea]).size == 3
}

test "patches that were never found aren't held against the list" {
  expect mixups(four_strips(), [:sea, :turban]).is_empty()
  expect mixups(four_strips(), []).is_empty()
}

test "a list is accepted just if painting in that order would give the same stacks" (seed: u16) {
  var rng = random.new(seed), patches = List<Patch>()
  for motif in Motif.all[..4] {
    from = rng.below(8)
    patches.push(strip(motif, Pigment.all[rng.below(3)], from, from + 1 + rng.below(3)))
  }

  truth = Painting { patches }
  rng.shuffle(edit patches)
  guess = Painting { patches }
  looks_the_same = List.filled_by(12, in_column).all(at => guess.stack(at) == truth.stack(at))
  expect mixups(truth, guess.motifs()).is_empty() == looks_the_same
}
