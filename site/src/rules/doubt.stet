// Which pairs of patches the player's evidence leaves in doubt.
import ./clues
import ./motif { Motif }
import ./ordering { Pair, overlap }
import ./painting { Painting }
import ./probe { Probe }

// Two patches that share a spot, and that the evidence allows either way round. Their names go
// alphabetically.
pub data Doubt { first: Motif, second: Motif }

pub fn Doubt.label(self) -> Text { "{@first.label} and {@second.label}" }

// Every two motifs, in the order that doubts are listed in.
const candidates: List<Doubt> = Motif.all
  .flat_map(first => Motif.all.map(second => Doubt { first, second }))
  .filter(doubt => doubt.first.label < doubt.second.label)
  .sorted_by(doubt => (doubt.first.label, doubt.second.label))

pub fn doubts(painting: Painting, probes: [Probe], listed: [Motif]) -> List<Doubt> {
  known = clues.of(painting, probes, listed)
  candidates.filter(doubt => {
    (first, second) = (doubt.first, doubt.second)
    known.motifs.has(first)
      and known.motifs.has(second)
      and overlap(painting.patch(first), painting.patch(second))
      and known.allow(Pair { older: first, newer: second })
      and known.allow(Pair { older: second, newer: first })
  })
}
