// How far the player has got with each case, for the casebook's list.
import ./cases/case { CaseNumber }
import ./game
import ./rules/verdict { judge }
import ./saving

pub type Standing = unopened | begun | uncounted | closed(seals: Int)

pub fn of(number: CaseNumber) -> Standing {
  if number == game.number and game.verdict is some(verdict) {
    return :closed(verdict.seals().size)
  }

  if saving.casebook.value.seals_of(number) is some(seals) { return :closed(seals) }
  if saving.casebook.value.is_closed(number) { return :uncounted }
  if saving.casebook.value.studies.has(number) { :begun } else { :unopened }
}

// The highest case that's begun, closed or on the easel.
pub live furthest = max(game.number, saving.casebook.value.studies.keys().max() else 1)

pub live has_uncounted = saving.casebook.value.uncounted() is not none

// Judges one closed case whose count of seals was damaged, never noted or noted out of four. It
// returns false if there's none.
pub fn recount_one() -> Bool {
  (closed, study) = saving.casebook.value.uncounted() else return false
  judged = case.numbered(closed)
  its_verdict = judge(judged.painting, judged.letter_age, study)
  saving.change(book => book.note_seals(closed, its_verdict))
  true
}
