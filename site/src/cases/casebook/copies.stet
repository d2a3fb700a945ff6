// Carries the cases to another browser, and brings them in there.
part of casebook

// A copy has the cases alone. Which one was open, and what was lost, are this browser's own affair.
pub fn Casebook.copy_text(self) -> Text {
  claim json.try_decode<Casebook>(result) is some(written) and has_same_cases(written, self)

  // Loading picks out just what a copy should hold. It also leaves behind any seals of a case that
  // isn't closed, for which `from_copy` would refuse the whole copy.
  var cases = copy blank
  _ = cases.load(self)
  json.encode(cases)
}

spec fn has_same_cases(one: Casebook, other: Casebook) -> Bool {
  every number: Int {
    one.studies.get(number) == other.studies.get(number)
      and (not one.is_closed(number) or has_same_seals(one, other, number))
  }
}

// Unlike a save, a copy is read whole or not at all.
pub fn from_copy(text: Str) -> Casebook? {
  claim result is none or result == json.try_decode<Casebook>(text)

  // A save needn't have a list of cases, but then any JSON object would pass for a copy.
  doc = json.parse(text) catch _ { return none }
  if doc.at("studies").as_list() is none { return none }
  undamaged(text)
}

// The lists have the cases that stayed though the copy had other notes: those that are closed here,
// and the open ones that have examinations here which the copy lacks.
pub data Loaded { changed: Int = 0, closed: List<Int> = [], ahead: List<Int> = [] }

// A copy's notes take the place of these, unless that would undo a removal or refund florins.
pub fn Casebook.load(edit self, carried: Casebook) -> Loaded {
  claim @last_opened == old @last_opened and @loss == old @loss

  // A case that isn't in the copy is untouched, and so is one that's closed or ahead of the copy.
  claim every number: Int {
    if not (old self).gives_way(carried, number) {
      @studies.get(number) == (old @studies).get(number) and has_same_seals(self, old self, number)
    }
  }

  // Every other comes in as it was saved, with its seals if it was closed.
  claim every number, study in carried.studies {
    if (old self).gives_way(carried, number) {
      @studies.get(number) == study
        and (not study.is_committed or has_same_seals(self, carried, number))
    }
  }

  // So a browser where nobody has played gets them all.
  claim if (old @studies).is_empty() { has_same_cases(self, carried) }

  spec numbers = carried.studies.keys()
  claim result.changed
    == numbers.count(number => @studies.get(number) != (old @studies).get(number))
  claim if result.changed == 0 { identical(self, old self) }
  claim every number: Int {
    result.closed.has(number)
      == (carried.studies.has(number)
        and (old self).is_closed(number)
        and @studies.get(number) != carried.studies.get(number))
  }

  claim every number: Int {
    result.ahead.has(number) == (old self).is_ahead_of(carried, number)
  }

  spec before = self
  var loaded = Loaded {}
  for number, study in carried.studies {
    invariant every it: Int {
      if not _rest.has(it) and before.gives_way(carried, it) {
        @studies.get(it) == carried.studies.get(it)
          and (not carried.is_closed(it) or has_same_seals(self, carried, it))
      } else {
        @studies.get(it) == before.studies.get(it) and has_same_seals(self, before, it)
      }
    }

    invariant every it: Int {
      loaded.closed.has(it)
        == (carried.studies.has(it)
          and not _rest.has(it)
          and before.is_closed(it)
          and @studies.get(it) != carried.studies.get(it))
    }

    invariant every it: Int {
      loaded.ahead.has(it) == (not _rest.has(it) and before.is_ahead_of(carried, it))
    }

    invariant loaded.changed == numbers[..numbers.size - _rest.size()].count(
      it => before.gives_way(carried, it) and before.studies.get(it) != carried.studies.get(it)
    )

    if @studies.get(number) == study { continue }
    if @is_closed(number) {
      loaded.closed.push(number)
      continue
    }

    if not study.is_committed
        and @studies.get(number) is some(own)
        and own.probes.any(probe => not study.probes.has(probe)) {
      loaded.ahead.push(number)
      continue
    }

    @studies[number] = study
    @set_seal_note(number, if study.is_committed { carried.seal_note(number) } else { unnoted })
    loaded.changed += 1
  }

  loaded
}

spec fn Casebook.gives_way(self, carried: Casebook, number: Int) -> Bool {
  carried.studies.has(number) and not @is_closed(number) and not @is_ahead_of(carried, number)
}

// The case is open in both, and the copy lacks an examination that was bought here.
spec fn Casebook.is_ahead_of(self, carried: Casebook, number: Int) -> Bool {
  @studies.get(number) is some(own)
    and carried.studies.get(number) is some(other)
    and not own.is_committed
    and not other.is_committed
    and any probe in own.probes { not other.probes.has(probe) }
}
