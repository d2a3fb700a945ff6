// Reads all that it can of a damaged save, and notes what was lost.
part of casebook

// All that can be read of a saved text. `stand_in` is for one that's too broken to read at all.
pub fn recovered(text: Str, stand_in: Casebook) -> Casebook {
  if remains.of(text) is some(found) { return rebuilt(found) }
  Casebook { ..stand_in, loss: Loss { unnamed: :whole } }
}

// This is none if any of the text had to be mended or left out.
pub fn undamaged(text: Str) -> Casebook? {
  book = try json.try_decode<Casebook>(text)
  if recovered(text, blank) == book { book } else { none }
}

fn rebuilt(found: Remains) -> Casebook {
  // A case that can be read is kept, whatever has become of the others, and nothing is made up.
  claim every entry in found.entries {
    if entry.number is some(number) and entry.study is not none { result.studies.has(number) }
  }

  claim every number, study in result.studies {
    any entry in found.entries {
      entry.number is some(own) and own == number and entry.study == study
    }
  }

  // The player is told of each case that isn't kept, and of nothing when they all are.
  claim every entry in found.entries { result.has_kept(entry) or result.tells_of(entry) }
  claim if found.entries.all(entry => result.has_kept(entry)) { result.loss == found.earlier_loss }

  // What they hadn't yet dismissed is still told.
  claim if found.earlier_loss is some(earlier) {
    result.loss is some(loss)
      and earlier.cases.all(number => loss.cases.has(number))
      and (earlier.unnamed == :nothing or loss.unnamed == earlier.unnamed)
  }

  // Only a closed case has seals, and it keeps those that were noted.
  claim every number: Int {
    result.plain_counts.get(number) == match found.plain_counts.get(number) {
      some(seals) if result.is_closed(number) and 0 <= seals <= plain_seals.size => some(seals)
      else => none
    }
  }

  claim every number: Int {
    result.proofs.get(number)
      == if result.is_closed(number) { found.proofs.get(number) } else { none }
  }

  var book = Casebook { last_opened: found.last_opened else 1, loss: found.earlier_loss }
  for entry in found.entries {
    if entry.number is some(number) and entry.study is some(study) { book.studies[number] = study }
  }

  for entry in found.entries {
    if book.has_kept(entry) { continue }
    var loss = book.loss else Loss {}
    if entry.number is some(number) and not book.studies.has(number) {
      if not loss.cases.has(number) { loss.cases.push(number) }
    } else if loss.unnamed == :nothing {
      loss.unnamed = :part
    }

    book.loss = loss
  }

  book.recover_seals(found)
  book
}

fn Casebook.has_kept(self, entry: Entry) -> Bool {
  entry.number is some(number) and entry.study is some(study) and @studies.get(number) == study
}

// A lost case is named, unless its number is unknown or belongs to a case that's been kept.
spec fn Casebook.tells_of(self, entry: Entry) -> Bool {
  loss = @loss else return false
  match entry.number {
    some(number) if not @studies.has(number) => loss.cases.has(number)
    else => loss.unnamed != :nothing
  }
}
