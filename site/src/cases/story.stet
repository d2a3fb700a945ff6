// The people, the dates and the letter that go with a case. None of it affects the rules.
import random
import ../art/color { Color }
import ../art/sitter { Looks }
import ../rules/motif { Motif }
import ../rules/viewing { by_eye }
import ./case { Case }
import ./wording { phrase }

// A run of the letter's words, which is underlined if it `is_clue`.
pub data Passage { text: Text, is_clue: Bool = false }

pub data Letter { place: Text, year: Int, reader: Text, body: List<Passage>, writer: Text }

// `years[n]` is when the portrait had its nth repainting, and `years[0]` is when it was made.
pub data Story { sitter: Text, looks: Looks, years: List<Int>, letter: Letter }

const first_names: List<Text> = [
  "Griselda", "Beatrix", "Ottoline", "Perpetua", "Leonora", "Millicent", "Isaura", "Cornelia",
  "Dorothea", "Philippa", "Zenobia",
]

const surnames: List<Text> = [
  "Thrupp", "van Oost", "Malaspina", "de Quincy", "Fairweather", "Orsolo", "Pemberley",
]

const places: List<Text> = ["Bath", "Delft", "Lucca", "Ghent", "Lyon", "Lisbon"]
const cousins: List<Text> = ["Augusta", "Tobias", "Henrietta", "Lucian", "Clementine", "Barnaby"]
const skins: List<Color> = [0xe9c19f, 0xc99668, 0xf0cdb4, 0xa06a45, 0xdcae84]
const hairs: List<Color> = [0x5a2f18, 0x241a16, 0x8a4a1c, 0x3a2a20]
const eyes: List<Color> = [0x5d7048, 0x5a3820, 0x50708c]
const dresses: List<Color> = [0x1f4a52, 0x6a1f2c, 0x2c3568, 0x4c5226, 0x4a2a52, 0x8a5a1c, 0x24242c]

// The lists' lengths differ, so the same sitter is slow to come round again.
fn in_turn<T: Copy>(choices: [T], turn: Int) -> T { choices[(turn - 1) % choices.size] }

pub fn sitter_of(number: Int) -> Text {
  "Lady {in_turn(first_names, number)} {in_turn(surnames, number)}"
}

pub fn of(case: Case) -> Story {
  number = case.number
  var rng = random.new(number), years: List<Int> = [rng.between(1610, 1660)]
  for at in 0..case.painting.patches.size { years.push(years[at] + rng.between(14, 30)) }
  name = in_turn(first_names, number)
  Story {
    sitter: sitter_of(number),
    looks: Looks {
      skin: in_turn(skins, number),
      hair: in_turn(hairs, number),
      eyes: in_turn(eyes, number),
      dress: in_turn(dresses, number),
    },
    letter: Letter {
      place: in_turn(places, number),
      year: years[case.letter_age],
      reader: in_turn(cousins, number),
      body: if case.grade.has_vague_letter {
        vague_letter(case, name)
      } else {
        full_letter(case, name)
      },
      writer: in_turn(cousins, number + 1),
    },
    years,
  }
}

fn plain(text: Str) -> Passage { Passage { text } }

fn clue(motif: Motif) -> Passage { Passage { text: phrase(motif), is_clue: true } }

// The last patch of this part that had been painted when the letter was written.
fn latest(case: Case, part: motif.Part) -> Motif {
  case.painting.motifs()[..case.letter_age].last_where(motif => motif.part == part)
    else panic("a letter's version has a smile, a hat and a scene")
}

fn still_wet(case: Case) -> Motif { case.painting.motifs()[case.letter_age - 1] }

// Names a patch that the letter has already described.
fn reminder(motif: Motif) -> Passage {
  if motif.part == :hat {
    Passage { text: "what she has on her head", is_clue: true }
  } else {
    clue(motif)
  }
}

fn full_letter(case: Case, name: Str) -> List<Passage> {
  var body: List<Passage> = [
    plain("I have been to see dear {name}'s portrait, and hardly knew her. She is "),
    clue(latest(case, :smile)),
    plain(". On her head is "),
    clue(latest(case, :hat)),
    plain(", and behind her "),
    clue(latest(case, :scene)),
  ]
  for shown in by_eye.finding(case.painting.at_age(case.letter_age)).traced {
    if shown.part == :prop { body.extend([plain(", and "), clue(shown)]) }
  }

  body + [
    plain(". The last touch was "),
    reminder(still_wet(case)),
    plain(", which is still wet. Never let them change her again!"),
  ]
}

fn vague_letter(case: Case, name: Str) -> List<Passage> {
  [
    plain("They keep dear {name} on a dark stair, and by my one candle I saw only that she is "),
    clue(latest(case, :smile)),
    plain(". The painter had that very day finished "),
    clue(still_wet(case)),
    plain(", for I have some of it on my sleeve. Never let them change her again!"),
  ]
}
