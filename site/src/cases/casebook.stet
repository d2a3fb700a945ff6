// All that's saved: the player's study of each case. Only this file can change a Casebook, and
// nothing here reopens or alters a study that's closed.
import json { Json }
import ../rules/study { Study }
import ./case { Case, CaseNumber }
import ./loss { Loss }

pub type Casebook {
  pub readonly last_opened: CaseNumber = 1,
  pub readonly studies: Map<Int, Study> = Map(),
  // How many each closed case earned. They're noted here, since making up a case to judge is slow.
  pub readonly seals: Map<Int, Int> = Map(),
  // It's saved with the rest until the player dismisses it, so a reload doesn't hide it.
  pub readonly loss: Loss? = none,
}
  claim every method { keeps_closed_studies(old self, self) }

pub Casebook is Json

pub const blank = Casebook {}

spec fn keeps_closed_studies(before: Casebook, after: Casebook) -> Bool {
  every number, study in before.studies {
    not study.is_committed or after.studies.get(number) == study
  }
}

// All that can be read of a saved text. `stand_in` is for one that's too broken to read at all.
pub fn recovered(text: Str, stand_in: Casebook) -> Casebook {
  json.try_decode<Casebook>(text) else stand_in
}

// An open study that names patches the painting doesn't have is of no use. A closed one stands
// whatever it names, since there's one try at each portrait.
pub fn Casebook.study_of(self, of: Case, untouched: Study) -> Study {
  claim match @studies.get(of.number) {
    some(saved) if saved.is_committed => result == saved
    some(saved) if saved.order.all(motif => of.painting.motifs().has(motif)) => result == saved
    else => result == untouched
  }

  saved = @studies.get(of.number) else return untouched
  motifs = of.painting.motifs()
  if saved.is_committed or saved.order.all(motif => motifs.has(motif)) { saved } else { untouched }
}

// A closed study is still offered the change, so that it can say why it refuses.
pub fn Casebook.change<E>(
  edit self,
  of: Case,
  untouched: Study,
  make_change: pure fn(edit Study) fails E,
) {
  claim if fails { identical(self, old self) }
  claim identical(self, Casebook { ..old self, studies: @studies })
  claim every number: Int {
    number == of.number or @studies.get(number) == (old @studies).get(number)
  }

  var changed = @study_of(of, untouched)
  was_closed = changed.is_committed
  make_change(edit changed)
  if not was_closed { @studies[of.number] = changed }
}

pub fn Casebook.note_seals(edit self, closed: CaseNumber, earned: Int) { @seals[closed] = earned }

pub fn Casebook.open(edit self, opened: CaseNumber) { @last_opened = opened }
