// A saved study names its case by number alone, so a number must keep its painting. The page
// doesn't use this file.
import fnv
import ../cases/case { Case }
import ../rules/grid { Mask }
import ../rules/painting { Patch }

// The cases are pinned in runs of this many, which keeps the list short.
pub const run_size = 25
pub const run_count = case.last_number.ceil_div(run_size)

// One fingerprint for each run, in order.
const pinned: Str = embed "pins.txt"

pub fn pin_of(run: Size) -> Str { pinned.words().list()[run] }

pub fn cases_in(run: Size) -> List<Case> {
  first = run * run_size + 1
  size = min(run_size, case.last_number - first + 1)
  List.filled_by(size, at => case.numbered(first + at))
}

pub fn fingerprint(cases: [Case]) -> Text { digest(cases.map(describe)) }

// All that a saved study depends on.
fn describe(case: Case) -> Text {
  patches = case.painting.patches.map(patch => {
    "{patch.layer.motif.name} {patch.layer.pigment.name} {shape_of(patch)}"
  })

  "{case.number} {case.letter_age} {case.budget} {patches.join(" ")}"
}

pub fn shape_of(patch: Patch) -> Text { "{digest_of(patch.area)} {digest_of(patch.figure)}" }

fn digest_of(mask: Mask) -> Text {
  fnv.hash_32(mask.map(is_inside => u8(Int(is_inside)))).hex(8)
}

pub fn digest(lines: [Text]) -> Text { fnv.hash_32(lines.join("\n")).hex(8) }
