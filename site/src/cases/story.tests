fn clues(number: case.CaseNumber) -> List<Text> {
  of(case.numbered(number)).letter.body.filter(part => part.is_clue).map(part => part.text)
}

test "a full letter names all that showed, and then what was wet" {
  expect clues(1)[..3] == [Motif.smirk, :straw_hat, :volcano].map(motif => Text(phrase(motif)))
  expect clues(1)[3..] == ["what she has on her head"]
}

// Case 8 had a fool's cap, the sea, a beauty spot, a plumed hat, a frown, a volcano and a window.
test "a vague letter names only the smile and what was wet" {
  expect clues(8) == [Motif.frown, :window].map(motif => Text(phrase(motif)))
}

test "the letter is dated in the year of the patch that was wet" {
  story = of(case.numbered(1))
  expect story.years.size == 7 and story.years == story.years.sorted()
  expect story.letter.year == story.years[3]
}
