// The case that's open, and the player's study of it. Studies live in the browser's storage, so a
// reload refunds nothing and undoes nothing.
import json { Json }
import storage
import widgets/toasts
import ./cases/case { Case, CaseNumber }
import ./cases/story as cases_story
import ./rules/motif { Motif }
import ./rules/probe { Probe }
import ./rules/study { Count, Study }
import ./rules/verdict { Verdict, judge }

data Casebook { last_opened: CaseNumber = 1, studies: Map<Int, Study> = Map() }
Casebook is Json

live casebook = storage.slot("casebook", Casebook {})

// Each tab has its own, so that one tab can't swap the portrait under another's hands.
pub var number: CaseNumber = @casebook.value.last_opened

pub live case = case.numbered(@number)
pub live story = cases_story.of(@case)
live untouched = Study(@case.painting, @case.budget)
pub live study = @casebook.value.study_of(@case, @untouched)

// There's none until the study is committed, so nothing can give the answer away before then.
pub live verdict: Verdict? = if @study.is_committed {
  judge(@case.painting, @case.letter_age, @study)
} else {
  none
}

// A saved study that names patches the painting doesn't have is of no use.
fn Casebook.study_of(self, of: Case, untouched: Study) -> Study {
  saved = @studies.get(of.number) else return untouched
  motifs = of.painting.motifs()
  if saved.order.all(motif => motifs.has(motif)) { saved } else { untouched }
}

fn change<R: Owned, E>(make_change: pure fn(edit Study) -> R fails E) -> R {
  (current, fresh) = (@case, @untouched)
  @casebook.change(book => {
    var changed = book.study_of(current, fresh)
    answer = make_change(edit changed)
    book.studies[current.number] = changed
    answer
  })
}

pub fn examine(probe: Probe) {
  painting = @case.painting
  change(it => it.examine(painting, probe))
}

pub fn move(motif: Motif, older: Motif?) { change(it => it.move(motif, older)) }

pub fn mark(motif: Motif, is_marked: Bool) { change(it => it.mark(motif, is_marked)) }

pub fn set_count(count: Count?) { change(it => it.set_count(count)) }

// Another tab may have changed the study since the player agreed to this one, and then nothing is
// removed.
pub fn commit(agreed: Study) {
  is_done = change(it => {
    if it == agreed { it.commit() }
    it.is_committed
  })

  if not is_done {
    toasts.show("Your notes changed in another tab, so nothing was removed.", kind: :warning)
  }
}
