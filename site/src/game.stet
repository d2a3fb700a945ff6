// The case that's open, and the player's study of it. Studies live in the browser's storage, so a
// reload or a crash refunds nothing and undoes nothing.
import storage
import widgets/toasts
import ./cases/case { Case, CaseNumber }
import ./cases/casebook { Loaded, blank, from_copy, recovered, undamaged }
import ./cases/loss { Loss }
import ./cases/story as cases_story
import ./rules/doubt { Doubt }
import ./rules/motif { Motif }
import ./rules/probe { Probe }
import ./rules/study { Count, Study }
import ./rules/verdict { Verdict, judge }

// A browser that's killed can lose a minute of saves in any area but `:unsent`. The casebook used
// to be kept in `:local`, so one that's there stands in until the next save.
live earlier_casebook = storage.slot("casebook", blank, from_text: text => recovered(text, blank))

// The slot refuses a damaged text, and so keeps it aside at the next save. It goes on with the last
// casebook that it could read, or else with its default, which is what can be recovered.
var saved_text = Storage.get(:unsent, "casebook")

live other_tabs =
  storage.watch("casebook", on.outside_change: @saved_text = Storage.get(:unsent, "casebook"))

live mended = match @saved_text {
  some(text) => recovered(text, @earlier_casebook.value)
  none => @earlier_casebook.value
}

live casebook =
  storage.slot("casebook", @mended, from_text: undamaged, area: :unsent, shows_notice: false)

pub live is_unsaved = @casebook.has_failed

// How many examinations, removals and loads there have been. None may go unsaved without a notice.
pub var deeds = 0

pub live loss = @casebook.value.loss

pub fn dismiss(seen: Loss) { @casebook.change(book => book.dismiss(seen)) }

// Each tab has its own, so that one tab can't swap the portrait under another's hands.
pub var number: CaseNumber = @casebook.value.last_opened

pub live furthest = max(@number, @casebook.value.studies.keys().max() else 1)

pub live case = case.numbered(@number)
pub live story = cases_story.of(@case)
live untouched = Study(@case.painting, @case.budget)
pub live study = @casebook.value.study_of(@case, @untouched)

// These are apart from the order and the marks, so that a move doesn't set off another search.
live probes = @study.probes
live traced = Motif.all.filter(motif => @study.order.has(motif))
live is_open = not @study.is_committed

// A closed case's doubts are in its verdict.
pub live doubts: List<Doubt> = if @is_open {
  doubt.doubts(@case.painting, @probes, @traced)
} else {
  []
}

// There's none until the study is committed, so nothing can give the answer away before then.
pub live verdict: Verdict? = if @study.is_committed {
  judge(@case.painting, @case.letter_age, @study)
} else {
  none
}

fn change<E>(make_change: pure fn(edit Study) fails E) {
  (current, fresh) = (@case, @untouched)
  @casebook.change(book => book.change(current, fresh, make_change))
}

pub fn examine(probe: Probe) {
  painting = @case.painting
  change(it => it.examine(painting, probe))
  @deeds += 1
}

pub fn move(motif: Motif, older: Motif?) { change(it => it.move(motif, older)) }

pub fn mark(motif: Motif, is_marked: Bool) { change(it => it.mark(motif, is_marked)) }

pub fn set_count(count: Count?) { change(it => it.set_count(count)) }

// Another tab may have changed the study since the player agreed to this one, and then nothing is
// removed.
pub fn commit(agreed: Study) {
  change(it => if it == agreed { it.commit() })
  @deeds += 1
  note_seals()
  if @verdict is none {
    toasts.show("Your notes changed in another tab, so nothing was removed.", kind: :warning)
  }
}

fn note_seals() {
  (closed, its_verdict) = (@number, @verdict else return)
  @casebook.change(book => book.note_seals(closed, its_verdict))
}

// The seals are noted again on leaving a case, since another version may have judged it otherwise.
pub fn open(opened: CaseNumber) {
  note_seals()
  @number = opened
  @casebook.change(book => book.open(opened))
}

pub live has_uncounted = @casebook.value.uncounted() is not none

// Judges one closed case whose count of seals was damaged, never noted or noted out of four. It
// returns false if there's none.
pub fn recount_one() -> Bool {
  (closed, its_study) = @casebook.value.uncounted() else return false
  judged = case.numbered(closed)
  its_verdict = judge(judged.painting, judged.letter_age, its_study)
  @casebook.change(book => book.note_seals(closed, its_verdict))
  true
}

pub fn copy_text() -> Text { @casebook.value.copy_text() }

// This is none if the text can't be read as a copy.
pub fn load(text: Str) -> Loaded? {
  carried = try from_copy(text)
  @deeds += 1
  @casebook.change(book => book.load(carried))
}

pub type Standing = unopened | begun | uncounted | closed(seals: Int)

pub fn standing(of: CaseNumber) -> Standing {
  if of == @number and @verdict is some(verdict) { return :closed(verdict.seals().size) }
  if @casebook.value.seals_of(of) is some(seals) { return :closed(seals) }
  if @casebook.value.is_closed(of) { return :uncounted }
  if @casebook.value.studies.has(of) { :begun } else { :unopened }
}
