// Holds the player's order up against what they've observed. It uses only what they could work out
// for themselves, from the observations and the outlines of the patches that they've traced.
import ./grid { Spot }
import ./motif { Motif }
import ./ordering { Pair, lists_before }
import ./painting { Layer, Painting }
import ./pigment { Pigment }

// The first of these sightings that the order goes against.
pub fn conflict(seen: [Pair], order: [Motif]) -> Pair? {
  claim (result is none) == every pair in seen { not lists_before(order, pair.newer, pair.older) }
  claim if result is some(pair) {
    seen.has(pair) and lists_before(order, pair.newer, pair.older)
  }

  seen.first_where(pair => lists_before(order, pair.newer, pair.older))
}

// Puts the motifs in an order that fits the sightings, from the newest. Where those leave a choice,
// the motifs stay as they were given.
pub fn newest_first(motifs: [Motif], seen: [Pair]) -> List<Motif> {
  var rest: List<Motif> = motifs, sorted = List<Motif>()
  while rest.find_where(motif => not is_under_any(motif, rest, seen)) is some(top) {
    sorted.push(rest.remove(top))
  }

  sorted + rest
}

fn is_under_any(motif: Motif, others: [Motif], seen: [Pair]) -> Bool {
  seen.any(pair => pair.older == motif and others.has(pair.newer))
}

// The traced patches that cover a spot, in the player's order.
pub fn traced_at(painting: Painting, spot: Spot, order: [Motif]) -> List<Layer> {
  stack = painting.stack(spot)
  order.filter_map(motif => stack.first_where(layer => layer.motif == motif))
}

// What the player's order takes a band to be. That's unclear if the order doesn't fit the sample,
// unless no traced patch there has the band's pigment.
pub type Source = patch(Motif) | untraced | unclear

pub data Band { pigment: Pigment, source: Source }

// A pinprick's sample, from the bottom up.
pub data Sample { bands: List<Band>, fits: Bool }

// An order fits if its patches' pigments turn up in the core in that order. Any bands that are left
// over belong to patches that haven't been traced.
fn explain(core: [Pigment], expected: [Layer]) -> Sample {
  claim result.bands.map(band => band.pigment) == core

  var bands = List<Band>(), matched = 0
  for pigment in core {
    if expected.get(matched) is some(layer) and layer.pigment == pigment {
      bands.push(Band { pigment, source: :patch(layer.motif) })
      matched += 1
    } else {
      bands.push(Band { pigment, source: :untraced })
    }
  }

  if matched == expected.size { return Sample { bands, fits: true } }
  Sample { bands: core.map(pigment => unmatched(pigment, expected)), fits: false }
}

fn unmatched(pigment: Pigment, expected: [Layer]) -> Band {
  is_expected = expected.any(layer => layer.pigment == pigment)
  Band { pigment, source: if is_expected { :unclear } else { :untraced } }
}

pub fn sample_at(painting: Painting, spot: Spot, order: [Motif]) -> Sample {
  spec stack = painting.stack(spot)
  claim result.bands.map(band => band.pigment) == painting.core(spot)

  // If the patches under the needle are listed as they lie, the sample says nothing false.
  claim if traced_at(painting, spot, order) == listed(stack, order) {
    result.fits
      and every depth, layer in stack { is_true_of(result.bands[depth].source, layer, order) }
  }

  explain(painting.core(spot), traced_at(painting, spot, order))
}

spec fn listed(stack: [Layer], order: [Motif]) -> [Layer] {
  stack.filter(layer => order.has(layer.motif))
}

spec fn is_true_of(source: Source, layer: Layer, order: [Motif]) -> Bool {
  match source {
    :patch(motif) => motif == layer.motif
    :untraced => not order.has(layer.motif)
    :unclear => false
  }
}
