// The cases get harder as their numbers rise.

// - `extras` is the most patches that may be added to the others, so that the count can't be
//   guessed.
// - With `has_twins`, two patches that overlap share a pigment.
// - With `may_bury_madder`, one old patch may be buried madder, which no scan sees.
// - With `has_vague_letter`, the letter names just two patches.
// - `slack` is how much more the budget is than the solver spends.
pub table Grade | label: Str | smiles: Int | hats: Int | scenes: Int | props: Int | extras: Int
    | has_twins: Bool | may_bury_madder: Bool | has_vague_letter: Bool | slack: Int {
  apprentice  | "Apprentice"  | 2 | 2 | 1 | 0 | 1 | false | false | false | 6
  journeyman  | "Journeyman"  | 2 | 2 | 2 | 1 | 1 | false | false | false | 4
  conservator | "Conservator" | 2 | 3 | 2 | 1 | 1 | true  | false | false | 4
  master      | "Master"      | 2 | 3 | 2 | 1 | 3 | true  | true  | true  | 3
}

pub table of(case_number: Int) -> Grade {
  1     => :apprentice
  2..=3 => :journeyman
  4..=5 => :conservator
  else  => :master
}
