// Places to examine in the numbered cases, and saves of them.
import json
import ../rules/grid { spot_at }
import ../rules/probe { Probe }
import ../rules/study { Study }
import ./case { CaseNumber }

pub const hat = spot_at(40, 22)
pub const mouth = spot_at(40, 57)

// A study of this case that has bought these, with the case's own budget unless it's given another.
pub fn examined(number: CaseNumber, probes: [Probe], budget: u8? = none) -> Study {
  played = case.numbered(number)
  var study = Study(played.painting, budget else played.budget)
  for probe in probes { study.examine(played.painting, probe) }
  study
}

// A save for the tests to damage. Case 1 is closed with four seals, and case 2 has had one X-ray.
pub const first_notes = `{"budget":15,"probes":[{"tool":"xray","spot":1800},`
  + `{"tool":"xray","spot":4600},{"tool":"infrared","spot":1800},{"tool":"infrared","spot":4600}],`
  + `"order":["volcano","straw_hat","smirk","frigate","crown","tongue"],`
  + `"marked":["tongue","frigate","crown"],"count":6,"is_committed":true}`

pub const second_notes = `{"budget":13,"probes":[{"tool":"xray","spot":1800}],`
  + `"order":["curtain","sea","plumed_hat","garden","quiet_smile"],`
  + `"marked":[],"is_committed":false}`

pub const two_cases =
  save_text("2", [(1, first_notes), (2, second_notes)], seals: "[[1,4]]", proofs: "[[1,false]]")

// These close case 1 with two seals: the care and the order.
pub const hasty_notes = `{"budget":15,"order":["crown"],"marked":["crown"],"is_committed":true}`

// A save as the page writes it. Each part is given as text, so that a test can spoil it.
pub fn save_text(opened: Str, notes: [(Int, Text)], seals: Str = "[]", proofs: Str = "[]") -> Text {
  studies = notes.map(((number, its_notes)) => "[{number},{its_notes}]").join(",")
  "\{\"last_opened\":{opened},\"studies\":[{studies}],\"seals\":{seals},\"proofs\":{proofs}}"
}

// A save with this study alone, and its case on the easel.
pub fn save_of(number: Int, study: Study) -> Text {
  save_text("{number}", [(number, json.encode(study))])
}

// A copy in which these cases are begun, with nothing bought.
pub fn begun(numbers: [Int]) -> Text {
  `{"studies":[` + numbers.map(number => "[{number}," + `{"budget":12}]`).join(",") + `]}`
}
