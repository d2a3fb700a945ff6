// Places to examine in the numbered cases, and saves of them.
import ../rules/grid { spot_at }
import ../rules/probe { Probe }
import ../rules/study { Study }
import ./case { CaseNumber }

pub const hat = spot_at(40, 22)
pub const mouth = spot_at(40, 57)

// A study of this case that has bought these, with the case's own budget unless it's given another.
pub fn examined(number: CaseNumber, probes: [Probe], budget: u8? = none) -> Study {
  played = case.numbered(number)
  var study = Study(played.painting, budget else played.budget)
  for probe in probes { study.examine(played.painting, probe) }
  study
}

// A save for the tests to damage. Case 1 is closed with four seals, and case 2 has had one X-ray.
pub const first_notes = `{"budget":15,"probes":[{"tool":"xray","spot":1800},`
  + `{"tool":"xray","spot":4600},{"tool":"infrared","spot":1800},{"tool":"infrared","spot":4600}],`
  + `"order":["volcano","straw_hat","smirk","frigate","crown","tongue"],`
  + `"marked":["tongue","frigate","crown"],"count":6,"is_committed":true}`

pub const second_notes = `{"budget":13,"probes":[{"tool":"xray","spot":1800}],`
  + `"order":["curtain","sea","plumed_hat","garden","quiet_smile"],`
  + `"marked":[],"is_committed":false}`

pub const two_cases = `{"last_opened":2,"studies":`
  + "[[1,{first_notes}],[2,{second_notes}]],"
  + `"seals":[[1,4]],"proofs":[[1,false]]}`
