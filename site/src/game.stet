// The case that's open, and the player's study of it. Every move is saved at once, by saving.stet.
import widgets/toasts
import ./cases/case { Case, CaseNumber }
import ./cases/story as cases_story
import ./rules/doubt { Doubt }
import ./rules/motif { Motif }
import ./rules/probe { Probe }
import ./rules/study { Count, Study }
import ./rules/verdict { Verdict, judge }
import ./saving

// Each tab has its own, so that one tab can't swap the portrait under another's hands.
pub var number: CaseNumber = saving.casebook.value.last_opened

pub live case = case.numbered(@number)
pub live story = cases_story.of(@case)
live untouched = Study(@case.painting, @case.budget)
pub live study = saving.casebook.value.study_of(@case, @untouched)

// These are apart from the order and the marks, so that a move doesn't set off another search.
live probes = @study.probes
live traced = Motif.all.filter(motif => @study.order.has(motif))
live is_open = not @study.is_committed

// A closed case's doubts are in its verdict.
pub live doubts: List<Doubt> = if @is_open {
  doubt.doubts(@case.painting, @probes, @traced)
} else {
  []
}

// There's none until the study is committed, so nothing can give the answer away before then.
pub live verdict: Verdict? = if @study.is_committed {
  judge(@case.painting, @case.letter_age, @study)
} else {
  none
}

fn change<E>(make_change: pure fn(edit Study) fails E, renews_notice: Bool = false) {
  (current, fresh) = (@case, @untouched)
  saving.change(book => book.change(current, fresh, make_change), renews_notice: renews_notice)
}

pub fn examine(probe: Probe) {
  painting = @case.painting
  change(it => it.examine(painting, probe), renews_notice: true)
}

pub fn move(motif: Motif, older: Motif?) { change(it => it.move(motif, older)) }

pub fn mark(motif: Motif, is_marked: Bool) { change(it => it.mark(motif, is_marked)) }

pub fn set_count(count: Count?) { change(it => it.set_count(count)) }

// Another tab may have changed the study since the player agreed to this one, and then nothing is
// removed.
pub fn commit(agreed: Study) {
  change(it => if it == agreed { it.commit() }, renews_notice: true)
  note_seals()
  if @verdict is none {
    toasts.show("Your notes changed in another tab, so nothing was removed.", kind: :warning)
  }
}

fn note_seals() {
  (closed, its_verdict) = (@number, @verdict else return)
  saving.change(book => book.note_seals(closed, its_verdict))
}

// The seals are noted again on leaving a case, since another version may have judged it otherwise.
pub fn open(opened: CaseNumber) {
  note_seals()
  @number = opened
  saving.change(book => book.open(opened))
}
