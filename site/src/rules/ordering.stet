// Judges the player's list of patches, which runs from the oldest to the newest.
import ./grid { Spot, spot_count }
import ./motif { Motif }
import ./painting { Painting, Patch }

// Two patches that overlap, in the order that they were painted.
pub data Pair { older: Motif, newer: Motif }

// Whether both are listed, and `first` comes before `second`.
pub fn lists_before(order: [Motif], first: Motif, second: Motif) -> Bool {
  claim result
    == (order.has(second)
      and any at in 0..order.size { order[at] == first and not order[..at + 1].has(second) })

  (order.find(first) else return false) < (order.find(second) else return false)
}

pub fn overlap(a: Patch, b: Patch) -> Bool {
  claim result == any spot: Spot { a.area[spot] and b.area[spot] }

  for spot in 0..spot_count {
    if a.area[spot] and b.area[spot] { return true }
  }

  false
}

// The pairs that are listed the wrong way round. Patches that share no spot may go either way.
pub fn mixups(painting: Painting, order: [Motif]) -> List<Pair> {
  claim result.is_empty() == is_true_order(painting, order)

  var found = List<Pair>()
  for at, newer in painting.patches {
    for older in painting.patches[..at] {
      if lists_before(order, newer.layer.motif, older.layer.motif) and overlap(older, newer) {
        found.push(Pair { older: older.layer.motif, newer: newer.layer.motif })
      }
    }
  }

  found
}

pub spec fn is_true_order(painting: Painting, order: [Motif]) -> Bool {
  patches = painting.patches
  every newer in 0..patches.size {
    every older in 0..newer { not is_mixed_up(patches[older], patches[newer], order) }
  }
}

spec fn is_mixed_up(older: Patch, newer: Patch, order: [Motif]) -> Bool {
  lists_before(order, newer.layer.motif, older.layer.motif)
    and any spot: Spot { older.area[spot] and newer.area[spot] }
}

// This is why that's fair. If two neighbors in the list share no spot, then swapping them changes
// no stack, and so changes no scan, sample or removal.
pub proof fn order_of_separate_patches_is_unobservable(
  painting: Painting,
  swapped: Painting,
  at: Size,
  spot: Spot,
) {
  spec patches = painting.patches

  require at + 1 < patches.size
  require not overlap(patches[at], patches[at + 1])
  require swapped.patches == patches[..at] + [patches[at + 1], patches[at]] + patches[at + 2..]

  claim swapped.stack(spot) == painting.stack(spot)
}
