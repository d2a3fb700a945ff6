// These damage a save at every place, in many ways, and see what's read back.
import json
import ../../rules/study { Study }
import ../case { CaseNumber }
import ../fixtures { first_notes, save_text, second_notes }
import ../loss { Loss }

const third_notes =
  `{"budget":14,"probes":[],"order":["rose"],"marked":["rose"],"count":2,"is_committed":true}`

const all_notes: List<Text> = [first_notes, second_notes, third_notes]

fn save(
  notes: [Text],
  opened: Str = "2",
  seals: Str = "[[1,4],[3,1]]",
  proofs: Str = "[[1,true],[3,false]]",
) -> Text {
  save_text(opened, [(1, notes[0]), (2, notes[1]), (3, notes[2])], seals: seals, proofs: proofs)
}

const sound = json.try_decode<Casebook>(save(all_notes)) else panic("nothing is spoiled")

// The text with each byte in turn dropped, replaced or pushed along by something else.
fn slips_in(text: Str) -> List<Text> {
  var slips = List<Text>()
  for at in 0..text.size {
    for stray in ["", "x", "1", `"`, ",", "[", "]", `{`, `}`, "],["] {
      slips.push(text[..at] + stray + text[at + 1..])
      slips.push(text[..at] + stray + text[at..])
    }
  }

  slips
}

// Reads the save with other notes for one case, and expects every other case to be as it was.
fn with_notes(number: Int, take notes: Text) -> Casebook {
  var changed = copy all_notes
  changed[number - 1] = notes
  book = recovered(save(changed), blank)
  expect book.last_opened == 2
  for other in [1, 2, 3].filter(it => it != number) {
    expect book.studies.get(other) == sound.studies.get(other)
    expect book.seal_note(other) == sound.seal_note(other)
  }

  book
}

fn is_lost(book: Casebook, number: Int) -> Bool {
  not book.studies.has(number)
    and book.seal_note(number) == unnoted
    and book.loss is some(loss)
    and loss.cases.map(it => Int(it)) == [number]
}

test "any slip in one case's notes leaves the others alone, and it's read as it stands or named" {
  set_time_limit(120s)
  number = each(1, 2, 3)
  for notes in slips_in(all_notes[number - 1]) {
    book = with_notes(number, notes)
    if book.studies.get(number) is some(study) {
      expect json.try_decode<Study>(notes) == study and book.loss is none
    } else {
      expect is_lost(book, number)
    }
  }
}

test "whichever word of a case's notes is misspelled, that case is lost and named" {
  for index, notes in all_notes {
    for at in 0..notes.size {
      if notes[at] is not 'a'..='z' { continue }
      expect is_lost(with_notes(index + 1, notes[..at] + "Q" + notes[at + 1..]), index + 1)
    }
  }
}

test "a slip in which case was open, or in the seals, costs no case and isn't reported" {
  set_time_limit(120s)
  for text in slips_in("2").map(opened => save(all_notes, opened: opened))
      + slips_in("[[1,4],[3,1]]").map(seals => save(all_notes, seals: seals))
      + slips_in("[[1,true],[3,false]]").map(proofs => save(all_notes, proofs: proofs)) {
    book = recovered(text, blank)
    expect book.studies == sound.studies and book.loss is none
    expect book.plain_counts.all(
      (number, seals) => (number == 1 or number == 3) and 0 <= seals <= 4
    )
    expect book.proofs.all((number, _) => number == 1 or number == 3)
  }
}

test "wherever a slip is, a case that goes missing is reported" {
  set_time_limit(120s)
  for text in slips_in(save(all_notes)) {
    book = recovered(text, blank)
    expect book.studies.size == 3 or book.loss is not none
  }
}

test "wherever the text is cut off, the cases before that are kept, and the rest is reported" {
  text = save(all_notes)
  for size in 0..text.size {
    book = recovered(text[..size], blank)
    for index, notes in all_notes {
      if text[..size].contains(notes + "],[") {
        expect book.studies.get(index + 1) == sound.studies.get(index + 1)
      }
    }

    expect book.studies.all((number, study) => sound.studies.get(number) == study)
    expect book.studies.size == 3 or (book.loss is some(loss) and loss.unnamed != :nothing)
  }
}

test "a case whose number is spoiled doesn't take another's place" {
  (from, to) = (each(1, 2), each("0", "1", "2", "10000", `"x"`, "x", ""))
  if to == "{from}" { return }
  book = recovered(save(all_notes).replace("[{from}," + `{`, "[{to}," + `{`), blank)
  expect book.studies
    == Map.of([3 - from, 3], it => (it, sound.studies.get(it) else panic("sound")))
  expect not book.plain_counts.has(from) and book.loss == Loss { unnamed: :part }
}

test "any cases that were saved read back undamaged" (cases: List<(CaseNumber, Study)>) {
  studies = Map.of(cases, ((number, study)) => (Int(number), study))
  book = undamaged(json.fill(`{"last_opened":7,"studies":?,"seals":[]}`, studies))
  expect book is some(same) and same.studies == studies and same.last_opened == 7
}

test "a save that's been laid out, added to or pared down by hand is believed" {
  text = each(
    json.pretty(save(all_notes)),
    save(all_notes).replace(`"budget"`, `"remark":"later","budget"`),
    save(all_notes).replace(`"last_opened"`, `"theme":[[1]],"last_opened"`),
    save(all_notes).replace(`"marked":[],`, ""),
  )
  expect undamaged(text) == sound
}

test "a save with no list of cases opens, and is reported only if its seals show that it had one" {
  expect undamaged(`{"last_opened":6}`)?.last_opened == 6
  expect recovered(`{"last_opened":0}`, sound) == blank
  sealed = recovered(`{"last_opened":6,"seals":[[1,4]]}`, sound)
  expect sealed.last_opened == 6 and sealed.loss == Loss { unnamed: :part }
  for broken in ["", "[]", "7", `{"studies":"x","seals":[[1,4]]}`] {
    book = recovered(broken, sound)
    expect book.studies == sound.studies and book.loss == Loss { unnamed: :whole }
  }
}

test "a misspelled name outside the cases' notes costs no case" {
  for name in [`"last_opened"`, `"studies"`, `"seals"`, `"proofs"`] {
    for spoiled in [`"x"`, "x"] {
      book = recovered(save(all_notes).replace(name, spoiled), blank)
      expect book.studies == sound.studies and book.loss is none
    }
  }
}

test "a save from when there were four seals isn't damaged, and its cases have to be judged again" {
  earlier = save(all_notes).replace(`,"proofs":[[1,true],[3,false]]`, "")
  book = undamaged(earlier) else panic("nothing is spoiled")
  expect book.studies == sound.studies and book.loss is none
  expect book.seals_of(1) is none and book.uncounted()?.0 == 1
  expect [1, 2, 3].map(number => sound.seals_of(number)) == [some(5), none, some(1)]
  expect sound.uncounted() is none

  // One that's no longer JSON is still taken apart at its seams.
  spoiled = recovered(earlier.replace("false", "flase"), blank)
  expect is_lost(spoiled, 2) and spoiled.studies.size == 2
}
