// All that's saved: the player's study of each case. Only this file can change a Casebook, and
// nothing here reopens or alters a study that's closed.
import json { Json }
import ../rules/study { Study }
import ../rules/verdict { Verdict, plain_seals }
import ./case { Case, CaseNumber }
import ./loss { Loss }
import ./remains { Entry, Remains }

pub type Casebook {
  pub readonly last_opened: CaseNumber = 1,
  pub readonly studies: Map<Int, Study> = Map(),
  // How many plain seals each closed case earned, and whether it earned the proof. They're noted
  // here, since making up a case to judge is slow. An earlier version noted only the first.
  pub readonly seals: Map<Int, Int> = Map(),
  pub readonly proofs: Map<Int, Bool> = Map(),
  // It's saved with the rest until the player dismisses it, so a reload doesn't hide it.
  pub readonly loss: Loss? = none,
}
  claim every method { keeps_closed_studies(old self, self) }
  // `change` leaves this to the study's own methods, and starts afresh with one that's of no use.
  claim every method except [change] { refunds_nothing(old self, self) }

pub Casebook is Json

pub const blank = Casebook {}

spec fn keeps_closed_studies(before: Casebook, after: Casebook) -> Bool {
  every number, study in before.studies {
    not study.is_committed or after.studies.get(number) == study
  }
}

// Florins can only be spent in an open case, and that still has all that was bought in it.
spec fn refunds_nothing(before: Casebook, after: Casebook) -> Bool {
  every number, study in before.studies {
    after.studies.get(number) is some(now)
      and (now.is_committed or every probe in study.probes { now.probes.has(probe) })
  }
}

// All that can be read of a saved text. `stand_in` is for one that's too broken to read at all.
pub fn recovered(text: Str, stand_in: Casebook) -> Casebook {
  if remains.of(text) is some(found) { return rebuilt(found) }
  Casebook { ..stand_in, loss: Loss { unnamed: :whole } }
}

// This is none if any of the text had to be mended or left out.
pub fn undamaged(text: Str) -> Casebook? {
  book = try json.try_decode<Casebook>(text)
  if recovered(text, blank) == book { book } else { none }
}

fn rebuilt(found: Remains) -> Casebook {
  // A case that can be read is kept, whatever has become of the others, and nothing is made up.
  claim every entry in found.entries {
    if entry.number is some(number) and entry.study is not none { result.studies.has(number) }
  }

  claim every number, study in result.studies {
    any entry in found.entries {
      entry.number is some(own) and own == number and entry.study == study
    }
  }

  // The player is told of each case that isn't kept, and of nothing when they all are.
  claim every entry in found.entries { result.has_kept(entry) or result.tells_of(entry) }
  claim if found.entries.all(entry => result.has_kept(entry)) { result.loss == found.earlier_loss }

  // What they hadn't yet dismissed is still told.
  claim if found.earlier_loss is some(earlier) {
    result.loss is some(loss)
      and earlier.cases.all(number => loss.cases.has(number))
      and (earlier.unnamed == :nothing or loss.unnamed == earlier.unnamed)
  }

  // Only a closed case has seals, and it keeps those that were noted.
  claim every number: Int {
    result.seals.get(number) == match found.seals.get(number) {
      some(seals) if result.is_closed(number) and 0 <= seals <= plain_seals.size => some(seals)
      else => none
    }
  }

  claim every number: Int {
    result.proofs.get(number)
      == if result.is_closed(number) { found.proofs.get(number) } else { none }
  }

  var book = Casebook { last_opened: found.last_opened else 1, loss: found.earlier_loss }
  for entry in found.entries {
    if entry.number is some(number) and entry.study is some(study) { book.studies[number] = study }
  }

  for entry in found.entries {
    if book.has_kept(entry) { continue }
    var loss = book.loss else Loss {}
    if entry.number is some(number) and not book.studies.has(number) {
      if not loss.cases.has(number) { loss.cases.push(number) }
    } else if loss.unnamed == :nothing {
      loss.unnamed = :part
    }

    book.loss = loss
  }

  for number, seals in found.seals {
    if book.is_closed(number) and 0 <= seals <= plain_seals.size { book.seals[number] = seals }
  }

  for number, is_proved in found.proofs {
    if book.is_closed(number) { book.proofs[number] = is_proved }
  }

  book
}

// A copy has the cases alone. Which one was open, and what was lost, are this browser's own affair.
pub fn Casebook.copy_text(self) -> Text {
  claim json.try_decode<Casebook>(result) is some(written) and has_same_cases(written, self)

  var cases = copy blank
  _ = cases.load(self)
  json.encode(cases)
}

spec fn has_same_cases(one: Casebook, other: Casebook) -> Bool {
  every number: Int {
    one.studies.get(number) == other.studies.get(number)
      and (not one.is_closed(number) or has_same_seals(one, other, number))
  }
}

spec fn has_same_seals(one: Casebook, other: Casebook, number: Int) -> Bool {
  one.seals.get(number) == other.seals.get(number)
    and one.proofs.get(number) == other.proofs.get(number)
}

// Unlike a save, a copy is read whole or not at all.
pub fn from_copy(text: Str) -> Casebook? {
  claim result is none or result == json.try_decode<Casebook>(text)

  // A save needn't have a list of cases, but then any JSON object would pass for a copy.
  doc = json.parse(text) catch _ { return none }
  if doc.at("studies").as_list() is none { return none }
  undamaged(text)
}

// The lists have the cases that stayed though the copy had other notes: those that are closed here,
// and the open ones that have examinations here which the copy lacks.
pub data Loaded { changed: Int = 0, closed: List<Int> = [], ahead: List<Int> = [] }

// A copy's notes take the place of these, unless that would undo a removal or refund florins.
pub fn Casebook.load(edit self, carried: Casebook) -> Loaded {
  claim @last_opened == old @last_opened and @loss == old @loss

  // A case that isn't in the copy is untouched, and so is one that's closed or ahead of the copy.
  claim every number: Int {
    if not (old self).gives_way(carried, number) {
      @studies.get(number) == (old @studies).get(number) and has_same_seals(self, old self, number)
    }
  }

  // Every other comes in as it was saved, with its seals if it was closed.
  claim every number, study in carried.studies {
    if (old self).gives_way(carried, number) {
      @studies.get(number) == study
        and (not study.is_committed or has_same_seals(self, carried, number))
    }
  }

  // So a browser where nobody has played gets them all.
  claim if (old @studies).is_empty() { has_same_cases(self, carried) }

  spec numbers = carried.studies.keys()
  claim result.changed
    == numbers.count(number => @studies.get(number) != (old @studies).get(number))
  claim if result.changed == 0 { identical(self, old self) }
  claim every number: Int {
    result.closed.has(number)
      == (carried.studies.has(number)
        and (old self).is_closed(number)
        and @studies.get(number) != carried.studies.get(number))
  }

  claim every number: Int {
    result.ahead.has(number) == (old self).is_ahead_of(carried, number)
  }

  spec before = self
  var loaded = Loaded {}
  for number, study in carried.studies {
    invariant every it: Int {
      if not _rest.has(it) and before.gives_way(carried, it) {
        @studies.get(it) == carried.studies.get(it)
          and (not carried.is_closed(it) or has_same_seals(self, carried, it))
      } else {
        @studies.get(it) == before.studies.get(it) and has_same_seals(self, before, it)
      }
    }

    invariant every it: Int {
      loaded.closed.has(it)
        == (carried.studies.has(it)
          and not _rest.has(it)
          and before.is_closed(it)
          and @studies.get(it) != carried.studies.get(it))
    }

    invariant every it: Int {
      loaded.ahead.has(it) == (not _rest.has(it) and before.is_ahead_of(carried, it))
    }

    invariant loaded.changed == numbers[..numbers.size - _rest.size()].count(
      it => before.gives_way(carried, it) and before.studies.get(it) != carried.studies.get(it)
    )

    if @studies.get(number) == study { continue }
    if @is_closed(number) {
      loaded.closed.push(number)
      continue
    }

    if not study.is_committed
        and @studies.get(number) is some(own)
        and own.probes.any(probe => not study.probes.has(probe)) {
      loaded.ahead.push(number)
      continue
    }

    @studies[number] = study
    @seals.swap_remove(number)
    @proofs.swap_remove(number)
    if study.is_committed {
      if carried.seals.get(number) is some(seals) { @seals[number] = seals }
      if carried.proofs.get(number) is some(is_proved) { @proofs[number] = is_proved }
    }

    loaded.changed += 1
  }

  loaded
}

spec fn Casebook.gives_way(self, carried: Casebook, number: Int) -> Bool {
  carried.studies.has(number) and not @is_closed(number) and not @is_ahead_of(carried, number)
}

// The case is open in both, and the copy lacks an examination that was bought here.
spec fn Casebook.is_ahead_of(self, carried: Casebook, number: Int) -> Bool {
  @studies.get(number) is some(own)
    and carried.studies.get(number) is some(other)
    and not own.is_committed
    and not other.is_committed
    and any probe in own.probes { not other.probes.has(probe) }
}

pub fn Casebook.is_closed(self, number: Int) -> Bool {
  @studies.get(number) is some(study) and study.is_committed
}

fn Casebook.has_kept(self, entry: Entry) -> Bool {
  entry.number is some(number) and entry.study is some(study) and @studies.get(number) == study
}

// A lost case is named, unless its number is unknown or belongs to a case that's been kept.
spec fn Casebook.tells_of(self, entry: Entry) -> Bool {
  loss = @loss else return false
  match entry.number {
    some(number) if not @studies.has(number) => loss.cases.has(number)
    else => loss.unnamed != :nothing
  }
}

// An open study that names patches the painting doesn't have is of no use. A closed one stands
// whatever it names, since there's one try at each portrait.
pub fn Casebook.study_of(self, of: Case, untouched: Study) -> Study {
  claim match @studies.get(of.number) {
    some(saved) if saved.is_committed => result == saved
    some(saved) if saved.order.all(motif => of.painting.motifs().has(motif)) => result == saved
    else => result == untouched
  }

  saved = @studies.get(of.number) else return untouched
  motifs = of.painting.motifs()
  if saved.is_committed or saved.order.all(motif => motifs.has(motif)) { saved } else { untouched }
}

// A closed study is still offered the change, so that it can say why it refuses.
pub fn Casebook.change<E>(
  edit self,
  of: Case,
  untouched: Study,
  make_change: pure fn(edit Study) fails E,
) {
  claim if fails { identical(self, old self) }
  claim identical(self, Casebook { ..old self, studies: @studies })
  claim every number: Int {
    number == of.number or @studies.get(number) == (old @studies).get(number)
  }

  var changed = @study_of(of, untouched)
  was_closed = changed.is_committed
  make_change(edit changed)
  if not was_closed { @studies[of.number] = changed }
}

// This is none until the case has been judged for every seal, so a count out of four is never taken
// for one out of five.
pub fn Casebook.seals_of(self, number: Int) -> Int? {
  (try @seals.get(number)) + Int(try @proofs.get(number))
}

// The first closed case that has no count of its seals.
pub fn Casebook.uncounted(self) -> (CaseNumber, Study)? {
  for key, study in @studies {
    if study.is_committed and @seals_of(key) is none and CaseNumber.of(key) is some(number) {
      return (number, study)
    }
  }

  none
}

pub fn Casebook.note_seals(edit self, closed: CaseNumber, verdict: Verdict) {
  claim @seals_of(closed) == verdict.seals().size
  claim every number: Int {
    number == closed or @seals_of(number) == (old self).seals_of(number)
  }

  @seals[closed] = plain_seals.count(seal => verdict.earns(seal))
  @proofs[closed] = verdict.earns(:proof)
}

pub fn Casebook.open(edit self, opened: CaseNumber) { @last_opened = opened }

// More may have been lost since the player read the message, and then it stays.
pub fn Casebook.dismiss(edit self, seen: Loss) {
  claim identical(self, Casebook {
    ..old self,
    loss: if old @loss == seen { none } else { old @loss },
  })

  if @loss == seen { @loss = none }
}
