import ../cases/case { CaseNumber }

// slow/every_case.stet tries every number.
test "the doubts in the first cases are those that trying every order finds" {
  set_time_limit(120s)
  expect audit(case.numbered(each(1..=12))) succeeds
}

test "in any case, a prick in the shade can tell apart two orders that fit" (number: CaseNumber) {
  set_time_limit(120s)
  expect audit(case.numbered(number)) succeeds
}
