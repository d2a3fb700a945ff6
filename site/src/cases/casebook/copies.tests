// Reading a copy's text, and bringing its cases into a casebook.
import json
import ../../rules/fixtures as rules_fixtures { four_strips, in_column }
import ../../rules/probe { Probe, Tool, aimed, cost_of }
import ../../rules/study { Study }
import ../case { Case, CaseNumber }
import ../fixtures { first_notes, second_notes, two_cases }

fn book_of(text: Str) -> Casebook { undamaged(text) else panic("nothing is spoiled") }

const desk = book_of(two_cases)

fn load_text(edit book: Casebook, text: Str) -> Loaded {
  book.load(from_copy(text) else panic("the copy can't be read"))
}

type Seals = Int where 0 <= it <= 4

// A closed case may have either part of its seals missing, as an earlier version's does.
data Played { number: CaseNumber, study: Study, seals: Seals?, is_proved: Bool? }

test "any cases come through a copy's text just as they were left" (cases: List<Played>) {
  latest = Map.of(cases, it => (it.number, it)).values()
  closed = latest.filter(it => it.study.is_committed)
  left = book_of(
    json.fill(
      `{"studies":?,"seals":?,"proofs":?}`,
      Map.of(latest, it => (it.number, it.study)),
      Map.of_pairs(closed.filter_map(it => it.seals.map(seals => (it.number, seals)))),
      Map.of_pairs(closed.filter_map(it => it.is_proved.map(is_proved => (it.number, is_proved)))),
    )
  )

  var phone = copy blank
  expect load_text(edit phone, left.copy_text()) == Loaded { changed: latest.size }
  expect phone == left
  expect load_text(edit phone, left.copy_text()) == Loaded {} and phone == left
}

test "seals that are noted for a case that isn't closed are neither carried nor left behind" {
  stray = json.decode<Casebook>(two_cases.replace("[[1,4]]", "[[1,4],[2,3]]"))
  expect stray.copy_text() == desk.copy_text()

  var book = copy stray
  _ = load_text(edit book, two_cases.replace(`"is_committed":false`, `"is_committed":true`))
  expect book.is_closed(2) and book.seal_note(2) == unnoted
}

test "an open case gives way to a copy's that's closed or has its examinations, and no other does" {
  notes = each(
    `{"budget":13,"probes":[{"tool":"xray","spot":1800}],"order":["sea"]}`,
    `{"budget":13,"probes":[{"tool":"pinprick","spot":7},{"tool":"xray","spot":1800}]}`,
    `{"budget":13,"order":["sea"],"is_committed":true}`,
    second_notes.replace("false", "true"),
  )
  var book = book_of(two_cases.trim_suffix(`}`) + `,"loss":{"cases":[3]}}`)
  loaded = load_text(edit book, `{"last_opened":9,"studies":[[2,` + notes + `]]}`)
  expect loaded == Loaded { changed: 1 } and book.studies.get(2) == json.decode<Study>(notes)
  expect book.studies.get(1) == desk.studies.get(1) and book.seals_of(1) == 4
  expect book.studies.size == 2 and book.last_opened == 2 and book.loss?.cases == some([3])
}

test "an open case stays if the copy lacks one of its examinations, whatever else it has" {
  probes = each(
    "",
    `{"tool":"xray","spot":1801}`,
    `{"tool":"infrared","spot":1800}`,
    `{"tool":"xray","spot":4600},{"tool":"pinprick","spot":1800}`,
  )
  var book = copy desk
  text = `{"studies":[[2,{"budget":13,"probes":[` + probes + `]}]]}`
  expect load_text(edit book, text) == Loaded { ahead: [2] } and book == desk
}

test "a closed case is kept, whether the copy has it open or closed another way" {
  (notes, seals) = each(
    (first_notes.replace("true", "false"), ""),
    (first_notes.replace(`"count":6`, `"count":5`), "[1,3]"),
  )
  var book = copy desk
  text = `{"studies":[[1,` + notes + "],[3,{second_notes}]]," + `"seals":[` + seals + `]}`
  expect load_text(edit book, text) == Loaded { changed: 1, closed: [1] }
  expect book.studies.get(1) == desk.studies.get(1) and book.plain_counts == desk.plain_counts
  expect book.proofs == desk.proofs and book.studies.has(3)
}

test "a text that isn't a casebook isn't a copy" {
  text = each(
    "",
    "hello",
    "7",
    "null",
    "[]",
    `{}`,
    `{"name":"painted-smile","version":2}`,
    `{"last_opened":6}`,
    `{"studies":null}`,
    `{"studies":["anatomy"]}`,
    "[".repeat(100_000),
    two_cases + two_cases,
  )
  expect from_copy(text) is none
}

test "a copy isn't read if it's cut off anywhere" {
  text = desk.copy_text()
  for size in 0..text.size { expect from_copy(text[..size]) is none }
}

test "a copy isn't read if any one case in it can't be" {
  (sound, spoiled) = each(
    ("crown", "crwon"),
    ("is_committed\":true", "is_comitted\":true"),
    (`"budget":13`, `"budget":2`),
    (`"spot":4600`, `"spot":8000`),
    (`"marked":[]`, `"marked":["crown"]`),
    ("[2,", "[0,"),
    ("[2,", "[10000,"),
    ("[2,", "[1,"),
    ("[[1,4]]", "[[1,44]]"),
    (second_notes, "null"),
  )
  expect from_copy(desk.copy_text().replace(sound, spoiled)) is none
}

test "a copy that's been laid out by hand is still read" {
  expect from_copy(json.pretty(desk.copy_text()) + "\r\n")?.studies == desk.studies
}

type Browser = here | there
type Step = examine(Tool, is_left: Bool) | close | save_copy | load_copy(which: u8)

const budget = 6

test "whatever copies go between two browsers, neither buys more than the budget allows" (
  steps: List<(Browser, Step)>,
) {
  painting = four_strips()
  played = Case {
    number: 1,
    grade: :apprentice,
    painting,
    regions: [],
    letter_age: 1,
    solution: [],
    budget,
  }

  fresh = Study(painting, budget)
  var books = [blank, blank], bought = [List<Probe>(), List<Probe>()]
  var copies: List<Text> = [blank.copy_text()]
  for (browser, step) in steps {
    edit book = books[Int(browser)]
    match step {
      :examine(tool, is_left) => {
        probe = aimed(tool, in_column(if is_left { 0 } else { 79 }))
        book.change(played, fresh, it => it.examine(painting, probe)) catch _ { continue }
        bought[Int(browser)].push(probe)
      }
      :close => book.change(played, fresh, it => it.commit())
      :save_copy => copies.push(book.copy_text())
      :load_copy(which) => _ = load_text(edit book, copies[Int(which) % copies.size])
    }

    now = book.study_of(played, fresh)
    expect now.is_committed or cost_of(bought[Int(browser)]) + now.funds() <= budget
  }
}
