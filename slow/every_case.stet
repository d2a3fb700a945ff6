// Makes up all 9,999 cases, and checks that each can be won, guides the player truly and is the one
// that it's always been. That takes too long for the gate, so run it after any change to art/,
// cases/ or rules/:
//
//     stet build slow/every_case.stet && tmp/every_case
import parallel
import /site/src/audit/fairness
import /site/src/audit/guidance
import /site/src/audit/pins

fn faults_in(run: Size) -> List<Text> {
  cases = pins.cases_in(run)
  var faults = List<Text>()
  for case in cases {
    fairness.audit(case) catch flaw { faults.push("Case {case.number} is unfair: {flaw}.") }
    guidance.audit(case) catch flaw { faults.push("Case {case.number} misleads: {flaw}.") }
  }

  found = pins.fingerprint(cases)
  if found != pins.pin_of(run) {
    faults.push("The run from case {cases[0].number} is {found}, and was {pins.pin_of(run)}.")
  }

  faults
}

fn main() -> u8 {
  faults = parallel.filled_by(pins.run_count, run => faults_in(run)).flat_map(found => found)
  for fault in faults { Console.print(fault) }
  if not faults.is_empty() { return 1 }
  Console.print("Every case passed.")
  0
}
