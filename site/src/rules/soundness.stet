// The page never tells a player that a true order is wrong. A true order is one that would earn the
// seal for the order, however few of the patches it lists.
import ./evidence { conflict, is_true_of, listed, sample_at, traced_at }
import ./grid { Spot }
import ./motif { Motif }
import ./ordering { is_true_order, lists_before }
import ./painting { Layer, Painting, Patch, layers_at }
import ./viewing { Light, Viewing }

// This covers the eye and every scan.
pub proof fn true_order_fits_any_viewing(painting: Painting, order: [Motif], view: Viewing) {
  require painting.has_no_repeats() and is_true_order(painting, order)
  claim conflict(view.pairs(painting), order) is none

  spec patches = painting.patches
  prove every top in 0..patches.size {
    every hidden in 0..patches.size {
      every spot: Spot { is_highest_if_shown(painting, view.light, spot, top, hidden) }
    }
  } by {
    what_shows_is_highest(painting, view.light, spot, top, hidden)
  }
}

spec fn is_highest_if_shown(
  painting: Painting,
  light: Light,
  spot: Spot,
  top: Size,
  other: Size,
) -> Bool {
  patches = painting.patches
  if top < patches.size
      and other < patches.size
      and light != :xray
      and light.shown(painting, spot).has(patches[top].layer)
      and patches[other].area[spot]
      and light.picks_up(patches[other].layer) {
    other <= top and patches[top].area[spot]
  } else {
    true
  }
}

proof fn what_shows_is_highest(
  painting: Painting,
  light: Light,
  spot: Spot,
  top: Size,
  other: Size,
) {
  require painting.has_no_repeats()
  claim is_highest_if_shown(painting, light, spot, top, other)

  if other < painting.patches.size { last_is_newest(painting.patches, light, spot, other) }
}

proof fn last_is_newest(patches: [Patch], light: Light, spot: Spot, other: Size) {
  require other < patches.size

  spec highest = layers_at(patches, spot).filter(layer => light.picks_up(layer)).last()
  claim if patches[other].area[spot] and light.picks_up(patches[other].layer) {
    any at in other..patches.size { patches[at].area[spot] and highest == patches[at].layer }
  }

  if other < patches.size - 1 {
    last_is_newest(patches[..patches.size - 1], light, spot, other)
  }
}

pub proof fn true_order_fits_any_sample(painting: Painting, order: [Motif], spot: Spot) {
  require painting.has_no_repeats() and is_true_order(painting, order)
  require every motif in Motif.all { order.count(other => other == motif) <= 1 }

  spec sample = sample_at(painting, spot, order)
  claim traced_at(painting, spot, order) == listed(painting.stack(spot), order)
  claim sample.fits
  claim every depth, layer in painting.stack(spot) {
    is_true_of(sample.bands[depth].source, layer, order)
  }

  true_order_lists_the_stack(painting, order, spot)
}

// Both lists have the same layers, and each has them in the player's order.
proof fn true_order_lists_the_stack(painting: Painting, order: [Motif], spot: Spot) {
  require painting.has_no_repeats() and is_true_order(painting, order)
  require every motif in Motif.all { order.count(other => other == motif) <= 1 }

  spec stack = painting.stack(spot)
  spec picked = traced_at(painting, spot, order)
  claim picked == listed(stack, order)

  stack_follows(painting.patches, order, spot)
  prove follows(listed(stack, order), order)
  part_follows(order, stack)
  prove every at in 0..picked.size { picked[at].motif == picked.map(layer => layer.motif)[at] }
  prove follows(picked, order)
  prove every layer in picked { listed(stack, order).has(layer) }
  prove every layer in listed(stack, order) { picked.map(other => other.motif).has(layer.motif) }
  prove every a in stack {
    every b in stack { a.motif != b.motif or a == b }
  }

  prove every layer in listed(stack, order) { picked.has(layer) }
  same_members_sorted(
    picked,
    listed(stack, order),
    (a, b) => place(order, a.motif) < place(order, b.motif),
  )
}

spec fn place(order: [Motif], motif: Motif) -> Int { order.find(motif) else order.size }

spec fn follows(layers: [Layer], order: [Motif]) -> Bool {
  every upper in 0..layers.size {
    every lower in 0..upper {
      place(order, layers[lower].motif) < place(order, layers[upper].motif)
    }
  }
}

proof fn stack_follows(patches: [Patch], order: [Motif], spot: Spot) {
  require every newer in 0..patches.size {
    every older in 0..newer {
      patches[older].layer.motif != patches[newer].layer.motif
        and not (patches[older].area[spot]
          and patches[newer].area[spot]
          and lists_before(order, patches[newer].layer.motif, patches[older].layer.motif))
    }
  }

  claim follows(listed(layers_at(patches, spot), order), order)

  if patches.size > 0 { stack_follows(patches[..patches.size - 1], order, spot) }
}

// Leaving some motifs out of an order leaves the others in that order.
proof fn part_follows(order: [Motif], stack: [Layer]) {
  require every motif in Motif.all { order.count(other => other == motif) <= 1 }

  spec part = order.filter(motif => stack.any(layer => layer.motif == motif))
  claim every upper in 0..part.size {
    every lower in 0..upper { place(order, part[lower]) < place(order, part[upper]) }
  }

  newest = order.last() else return
  rest = order[..order.size - 1]
  part_follows(rest, stack)
  prove order.count(other => other == newest) <= 1
  prove rest.count(other => other == newest) == 0
  prove not rest.has(newest)
  prove every motif in rest { place(order, motif) == place(rest, motif) < rest.size }
  spec kept = rest.filter(motif => stack.any(layer => layer.motif == motif))
  prove every at in 0..kept.size { rest.has(kept[at]) and part[at] == kept[at] }
}
