// The seals that each closed case earned.
part of casebook

// This is none until the case has been judged for every seal, so a count out of four is never taken
// for one out of five.
pub fn Casebook.seals_of(self, number: Int) -> Int? {
  (try @seals.get(number)) + Int(try @proofs.get(number))
}

// The first closed case that has no count of its seals.
pub fn Casebook.uncounted(self) -> (CaseNumber, Study)? {
  for key, study in @studies {
    if study.is_committed and @seals_of(key) is none and CaseNumber.of(key) is some(number) {
      return (number, study)
    }
  }

  none
}

pub fn Casebook.note_seals(edit self, closed: CaseNumber, verdict: Verdict) {
  claim @seals_of(closed) == verdict.seals().size
  claim every number: Int {
    number == closed or @seals_of(number) == (old self).seals_of(number)
  }

  @seals[closed] = plain_seals.count(seal => verdict.earns(seal))
  @proofs[closed] = verdict.earns(:proof)
}
