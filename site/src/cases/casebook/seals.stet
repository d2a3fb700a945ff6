// The seals that each closed case earned. They're noted, since making up a case to judge is slow.
part of casebook

// How many of the four plain seals a case earned, and whether it earned the proof. They're saved in
// two maps so that an earlier version, which had no proof, can still read the first. So either may
// be missing.
data SealNote { plain_count: Int?, is_proved: Bool? }

const unnoted = SealNote { plain_count: none, is_proved: none }

fn Casebook.seal_note(self, number: Int) -> SealNote {
  SealNote { plain_count: @plain_counts.get(number), is_proved: @proofs.get(number) }
}

fn Casebook.set_seal_note(edit self, number: Int, note: SealNote) {
  put(edit @plain_counts, number, note.plain_count)
  put(edit @proofs, number, note.is_proved)
}

fn put<T>(edit map: Map<Int, T>, number: Int, take value: T?) {
  match take value {
    some(noted) => map[number] = noted
    none => _ = map.swap_remove(number)
  }
}

spec fn has_same_seals(one: Casebook, other: Casebook, number: Int) -> Bool {
  one.plain_counts.get(number) == other.plain_counts.get(number)
    and one.proofs.get(number) == other.proofs.get(number)
}

// How many of all five a case earned. This is none until it has been judged for every seal, so a
// count out of four is never taken for one out of five.
pub fn Casebook.seals_of(self, number: Int) -> Int? {
  note = @seal_note(number)
  (try note.plain_count) + Int(try note.is_proved)
}

// The first closed case that has no count of its seals.
pub fn Casebook.uncounted(self) -> (CaseNumber, Study)? {
  for key, study in @studies {
    if study.is_committed and @seals_of(key) is none and CaseNumber.of(key) is some(number) {
      return (number, study)
    }
  }

  none
}

pub fn Casebook.note_seals(edit self, closed: CaseNumber, verdict: Verdict) {
  claim @seals_of(closed) == verdict.seals().size
  claim every number: Int {
    number == closed or @seals_of(number) == (old self).seals_of(number)
  }

  plain_count = plain_seals.count(seal => verdict.earns(seal))
  @set_seal_note(closed, SealNote { plain_count, is_proved: verdict.earns(:proof) })
}

// Damage to one part of a note needn't cost the other.
fn Casebook.recover_seals(edit self, found: Remains) {
  @plain_counts = found.plain_counts.filter(
    (number, count) => @is_closed(number) and 0 <= count <= plain_seals.size
  )
  @proofs = found.proofs.filter((number, _) => @is_closed(number))
}
