// Which pairs of patches the player's evidence leaves in doubt.
import ./clues { Clues, fits_the_evidence, is_order_of }
import ./motif { Motif }
import ./ordering { Pair, lists_before, overlap }
import ./painting { Painting }
import ./probe { Probe }

// Two patches that share a spot, and that the evidence allows either way round. Their names go
// alphabetically.
pub data Doubt { first: Motif, second: Motif }

pub fn Doubt.label(self) -> Text { "{@first.label} and {@second.label}" }

pub fn Doubt.is_between(self, one: Motif, other: Motif) -> Bool {
  (@first == one and @second == other) or (@first == other and @second == one)
}

pub fn doubts(painting: Painting, probes: [Probe], listed: [Motif]) -> List<Doubt> {
  claim every doubt: Doubt {
    result.has(doubt)
      == (doubt.first.label < doubt.second.label and is_in_doubt(painting, probes, listed, doubt))
  }

  claim every at in 1..result.size { result[at - 1].names() <= result[at].names() }

  known = clues.of(painting, probes, listed)
  spec present = painting.motifs().filter(motif => listed.has(motif))
  prove every motif in Motif.all { known.motifs.has(motif) == present.has(motif) }
  prove every order: List<Motif> {
    is_order_of(order, known.motifs) == is_order_of(order, present)
  }

  prove every lower: Motif {
    every upper: Motif {
      known.leave_room(lower, upper) == may_lie_under(painting, probes, listed, lower, upper)
    }
  }

  found = every_two().filter(
    doubt => doubt.first.label < doubt.second.label and is_unsettled(painting, known, doubt)
  )
  prove every doubt: Doubt {
    found.has(doubt)
      == (doubt.first.label < doubt.second.label and is_in_doubt(painting, probes, listed, doubt))
  }

  found.sorted_by(doubt => doubt.names())
}

fn every_two() -> List<Doubt> {
  claim every doubt: Doubt { result.has(doubt) }

  Motif.all.flat_map(first => Motif.all.map(second => Doubt { first, second }))
}

fn Doubt.names(self) -> (Str, Str) { (@first.label, @second.label) }

fn is_unsettled(painting: Painting, known: Clues, doubt: Doubt) -> Bool {
  claim result
    == (known.leave_room(doubt.first, doubt.second)
      and known.leave_room(doubt.second, doubt.first)
      and overlap(painting.patch(doubt.first), painting.patch(doubt.second)))

  (first, second) = (doubt.first, doubt.second)
  first != second
    and known.motifs.has(first)
    and known.motifs.has(second)
    and overlap(painting.patch(first), painting.patch(second))
    and known.allow(Pair { older: first, newer: second })
    and known.allow(Pair { older: second, newer: first })
}

pub spec fn is_in_doubt(
  painting: Painting,
  probes: [Probe],
  listed: [Motif],
  doubt: Doubt,
) -> Bool {
  may_lie_under(painting, probes, listed, doubt.first, doubt.second)
    and may_lie_under(painting, probes, listed, doubt.second, doubt.first)
    and overlap(painting.patch(doubt.first), painting.patch(doubt.second))
}

// Some order of the list that fits all the evidence has the one lower than the other.
pub spec fn may_lie_under(
  painting: Painting,
  probes: [Probe],
  listed: [Motif],
  lower: Motif,
  upper: Motif,
) -> Bool {
  any order: List<Motif> {
    is_order_of(order, painting.motifs().filter(motif => listed.has(motif)))
      and fits_the_evidence(painting, probes, order)
      and lists_before(order, lower, upper)
  }
}
