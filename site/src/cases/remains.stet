// Takes a saved casebook's text apart, so that each case can be read without the others.
import json
import ../rules/motif { Motif }
import ../rules/study { Study }
import ../rules/viewing { by_eye }
import ./case { CaseNumber }
import ./loss { Loss }

// One case in the text. Whatever can't be read is none.
pub data Entry { number: CaseNumber?, study: Study? }

pub data Remains {
  last_opened: CaseNumber?,
  entries: List<Entry>,
  plain_counts: Map<Int, Int>,
  proofs: Map<Int, Bool>,
  // A loss that the player hadn't yet dismissed.
  earlier_loss: Loss?,
}

const unknown = Entry { number: none, study: none }

// This is none if the text is too broken to tell the cases apart.
pub fn of(text: Str) -> Remains? {
  doc = json.parse(text) catch _ { return by_seams(text) }
  var listed = List<Text>()
  if doc.at("studies").as_list() is some(items) {
    for item in items { listed.push(item.json()) }
  } else if by_seams(text) is some(remains) {
    return remains
  } else if doc.at("studies").has_value() or doc.root().as_object() is none {
    return none
  }

  var remains = read(
    doc.at("last_opened").json(),
    listed,
    doc.at("seals").json(),
    doc.at("proofs").json(),
    doc.at("loss").json(),
  )

  // A casebook needn't have a list of cases, but one that has seals did have.
  if not doc.at("studies").has_value() and not remains.plain_counts.is_empty() {
    remains.entries.push(unknown)
  }

  remains
}

// One stray letter can stop a text from being JSON. The page writes it as
// {"last_opened":2,"studies":[[1,{…}],[2,{…}]],"seals":[…],"proofs":[…],"loss":{…}}, and none of
// the seams between those parts turns up inside a case's notes.
fn by_seams(text: Str) -> Remains? {
  (head, some(rest)) = cut_before_cases(text) else return none
  (list, tail) = cut_after_cases(rest)
  (counts, loss) = (tail else "").trim_suffix(`}`).cut_text(`,"loss":`)
  (seals, proofs) = counts.cut_text(`,"proofs":`)
  last_opened = (head.cut(':').1 else "").cut(',').0
  var remains = read(last_opened, split_cases(list), seals, proofs else "null", loss else "null")
  if tail is not none { return remains }

  // The text was cut off, and there's no knowing how many cases went with the rest.
  if remains.entries.all(entry => entry.study is none) { return none }
  remains.entries.push(unknown)
  remains
}

// Each end of the list has a second seam, for when the name beside it is what's spoiled.
fn cut_before_cases(text: Str) -> (Str, Str?) {
  text.cut_text(if text.contains(`"studies":[`) { `"studies":[` } else { ":[[" })
}

fn cut_after_cases(text: Str) -> (Text, Text?) {
  if text.cut_last_text(`],"seals":`) is (list, some(tail)) { return (list, tail) }
  if text.cut_last_text(`}]]`) is (list, some(tail)) { (list + `}`, tail) } else { (text, none) }
}

// A seam with no case's brace on either side of it is only damage within a case's notes.
fn split_cases(list: Str) -> List<Text> {
  var listed = List<Text>()
  if list.is_empty() { return listed }
  for piece in list.split_text("],[") {
    opens_notes = piece.cut(',').1 is some(notes) and notes.starts_with(`{`)
    if not opens_notes and listed.last() is some(last) and not last.ends_with(`}`) {
      listed[listed.size - 1].add("],[{piece}")
    } else {
      listed.push(piece)
    }
  }

  listed
}

fn read(last_opened: Str, listed: [Text], seals: Str, proofs: Str, loss: Str) -> Remains {
  Remains {
    last_opened: json.try_decode<CaseNumber>(last_opened),
    entries: without_impostors(listed.flat_map(entries_in)),
    plain_counts: json.try_decode<Map<Int, Int>>(seals) else Map(),
    proofs: json.try_decode<Map<Int, Bool>>(proofs) else Map(),
    earlier_loss: json.try_decode<Loss?>(loss) else Loss { unnamed: :part },
  }
}

// The text is one case's, unless the seam between two has gone and it has both of their budgets.
fn entries_in(text: Text) -> List<Entry> {
  (number, notes) = text.trim_prefix("[").trim_suffix("]").cut(',')
  entry = Entry { number: json.try_decode<CaseNumber>(number), study: study_in(notes else "") }
  if entry.study is none and text.count(`"budget"`) > 1 { [entry, unknown] } else { [entry] }
}

// JSON skips a name that it doesn't know, and fills in one that's missing. Both at once is a
// misspelling, and filling that in would be a guess: a closed case would be open, for instance.
fn study_in(notes: Str) -> Study? {
  study = try json.try_decode<Study>(notes)
  if json.encode(study) == notes { return study }
  doc = json.parse(notes) catch _ { return none }
  var names = List<Text>()
  for member in try doc.root().as_object() { names.push(member.name) }
  known = ["budget", "probes", "order", "marked", "count", "is_committed"]
  has_stray = names.any(name => not known.has(name))
  has_gap = known.any(name => not names.has(name) and (name != "count" or study.is_committed))
  if has_stray and has_gap { none } else { study }
}

// A spoiled number may be another case's. The painting then shows whose notes are really its own.
fn without_impostors(entries: [Entry]) -> List<Entry> {
  var claimants = Map<Int, Int>()
  for entry in entries {
    if entry.number is some(number) and entry.study is not none {
      claimants.get_or_insert(number, 0) += 1
    }
  }

  entries.map(entry => {
    Entry { number: some(number), study: some(study) } = entry else return entry
    if claimants.get(number) == 1 or is_of_case(study, number) { entry } else { unknown }
  })
}

// A study lists just what the eye and its scans trace.
fn is_of_case(study: Study, number: CaseNumber) -> Bool {
  painting = case.numbered(number).painting
  looks = [by_eye] + study.probes.filter_map(viewing.of)
  traced = looks.flat_map(look => look.finding(painting).traced)
  Motif.all.all(motif => study.order.has(motif) == traced.has(motif))
}
