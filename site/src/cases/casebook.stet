// All that's saved: the player's study of each case. Only this file and its parts can change a
// Casebook, and nothing in them reopens or alters a study that's closed.
import json { Json }
import ../rules/study { Study }
import ../rules/verdict { Verdict, plain_seals }
import ./case { Case, CaseNumber }
import ./loss { Loss }
import ./remains { Entry, Remains }

part casebook/copies, casebook/recovery, casebook/seals

pub type Casebook {
  pub readonly last_opened: CaseNumber = 1,
  pub readonly studies: Map<Int, Study> = Map(),
  // These are the saved form of each closed case's SealNote. Only casebook/seals.stet sets them.
  plain_counts: Map<Int, Int> = Map(),
  proofs: Map<Int, Bool> = Map(),
  // It's saved with the rest until the player dismisses it, so a reload doesn't hide it.
  pub readonly loss: Loss? = none,
}
  claim every method { keeps_closed_studies(old self, self) }
  // `change` leaves this to the study's own methods, and starts afresh with one that's of no use.
  claim every method except [change] { refunds_nothing(old self, self) }

pub Casebook is Json { plain_counts as "seals" }

pub const blank = Casebook {}

spec fn keeps_closed_studies(before: Casebook, after: Casebook) -> Bool {
  every number, study in before.studies {
    not study.is_committed or after.studies.get(number) == study
  }
}

// Florins can only be spent in an open case, and that still has all that was bought in it.
spec fn refunds_nothing(before: Casebook, after: Casebook) -> Bool {
  every number, study in before.studies {
    after.studies.get(number) is some(now)
      and (now.is_committed or every probe in study.probes { now.probes.has(probe) })
  }
}

pub fn Casebook.is_closed(self, number: Int) -> Bool {
  @studies.get(number) is some(study) and study.is_committed
}

// An open study that names patches the painting doesn't have is of no use. A closed one stands
// whatever it names, since there's one try at each portrait.
pub fn Casebook.study_of(self, of: Case, untouched: Study) -> Study {
  claim match @studies.get(of.number) {
    some(saved) if saved.is_committed => result == saved
    some(saved) if saved.order.all(motif => of.painting.motifs().has(motif)) => result == saved
    else => result == untouched
  }

  saved = @studies.get(of.number) else return untouched
  motifs = of.painting.motifs()
  if saved.is_committed or saved.order.all(motif => motifs.has(motif)) { saved } else { untouched }
}

// A closed study is still offered the change, so that it can say why it refuses.
pub fn Casebook.change<E>(
  edit self,
  of: Case,
  untouched: Study,
  make_change: pure fn(edit Study) fails E,
) {
  claim if fails { identical(self, old self) }
  claim identical(self, Casebook { ..old self, studies: @studies })
  claim every number: Int {
    number == of.number or @studies.get(number) == (old @studies).get(number)
  }

  var changed = @study_of(of, untouched)
  was_closed = changed.is_committed
  make_change(edit changed)
  if not was_closed { @studies[of.number] = changed }
}

pub fn Casebook.open(edit self, opened: CaseNumber) { @last_opened = opened }

// More may have been lost since the player read the message, and then it stays.
pub fn Casebook.dismiss(edit self, seen: Loss) {
  claim identical(self, Casebook {
    ..old self,
    loss: if old @loss == seen { none } else { old @loss },
  })

  if @loss == seen { @loss = none }
}
