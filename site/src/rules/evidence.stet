// Holds the player's order up against what they've observed. It uses only what they could work out
// for themselves, from the observations and the outlines of the patches that they've traced.
import ./grid { Spot }
import ./motif { Motif }
import ./ordering { Pair, lists_before }
import ./painting { Layer, Painting }
import ./pigment { Pigment }

// The first of these sightings that the order goes against.
pub fn conflict(seen: [Pair], order: [Motif]) -> Pair? {
  claim (result is none) == every pair in seen { not lists_before(order, pair.newer, pair.older) }
  claim if result is some(pair) {
    seen.has(pair) and lists_before(order, pair.newer, pair.older)
  }

  seen.first_where(pair => lists_before(order, pair.newer, pair.older))
}

// The traced patches that cover a spot, in the player's order.
pub fn traced_at(painting: Painting, spot: Spot, order: [Motif]) -> List<Layer> {
  stack = painting.stack(spot)
  order.filter_map(motif => stack.first_where(layer => layer.motif == motif))
}

// `motif` is the patch that the player's order takes this band to be.
pub data Band { pigment: Pigment, motif: Motif? }

// A pinprick's sample, from the bottom up. If the order doesn't fit it, no band has a motif.
pub data Sample { bands: List<Band>, fits: Bool, untraced: Int }

// An order fits if its patches' pigments turn up in the core in that order. Any bands that are left
// over belong to patches that haven't been traced.
pub fn explain(core: [Pigment], expected: [Layer]) -> Sample {
  claim result.bands.map(band => band.pigment) == core

  var bands = List<Band>(), matched = 0
  for pigment in core {
    if expected.get(matched) is some(layer) and layer.pigment == pigment {
      bands.push(Band { pigment, motif: layer.motif })
      matched += 1
    } else {
      bands.push(Band { pigment, motif: none })
    }
  }

  untraced = core.size - expected.size
  if matched == expected.size { return Sample { bands, fits: true, untraced } }
  Sample { bands: core.map(pigment => Band { pigment, motif: none }), fits: false, untraced }
}

pub fn sample_at(painting: Painting, spot: Spot, order: [Motif]) -> Sample {
  claim result.bands.map(band => band.pigment) == painting.core(spot)

  explain(painting.core(spot), traced_at(painting, spot, order))
}
