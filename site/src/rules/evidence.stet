// Holds the player's order up against what they've observed. It uses only what they could work out
// for themselves, from the observations and the outlines of the patches that they've traced.
import ./grid { Spot }
import ./motif { Motif }
import ./ordering { Pair, lists_before }
import ./painting { Layer, Painting }
import ./pigment { Pigment }

// The sightings that are about two of these patches. They're put in the order of `Motif.all`, since
// the order in which they were found would give away the patches' ages.
pub fn among(seen: [Pair], motifs: [Motif]) -> List<Pair> {
  claim every pair: Pair { result.has(pair) == is_among(pair, seen, motifs) }

  every_pair().filter(pair => is_among(pair, seen, motifs))
}

fn is_among(pair: Pair, seen: [Pair], motifs: [Motif]) -> Bool {
  motifs.has(pair.newer) and motifs.has(pair.older) and seen.has(pair)
}

fn every_pair() -> List<Pair> {
  claim every pair: Pair { result.has(pair) }

  Motif.all.flat_map(newer => Motif.all.map(older => Pair { older, newer }))
}

// One of these sightings that the order goes against.
pub fn conflict(seen: [Pair], order: [Motif]) -> Pair? {
  claim (result is none) == every pair in seen { not lists_before(order, pair.newer, pair.older) }
  claim if result is some(pair) {
    seen.has(pair) and lists_before(order, pair.newer, pair.older)
  }

  among(seen, order).first_where(pair => lists_before(order, pair.newer, pair.older))
}

// Puts the motifs in an order that fits the sightings, from the newest. Where those leave a choice,
// the motifs stay as they were given.
pub fn newest_first(motifs: [Motif], seen: [Pair]) -> List<Motif> {
  claim every motif in Motif.all { result.has(motif) == motifs.has(motif) }

  sorted_under(motifs, among(seen, motifs))
}

fn sorted_under(motifs: [Motif], seen: [Pair]) -> List<Motif> {
  var rest: List<Motif> = motifs, sorted = List<Motif>()
  while rest.find_where(motif => not is_under_any(motif, rest, seen)) is some(top) {
    sorted.push(rest.remove(top))
  }

  sorted + rest
}

fn is_under_any(motif: Motif, others: [Motif], seen: [Pair]) -> Bool {
  seen.any(pair => pair.older == motif and others.has(pair.newer))
}

// A warning, and the order that the list starts in, depend only on which listed patches were seen
// over which.
pub proof fn sightings_give_nothing_away(one: [Pair], other: [Pair], motifs: [Motif]) {
  require every pair: Pair {
    if motifs.has(pair.older) and motifs.has(pair.newer) { one.has(pair) == other.has(pair) }
  }

  claim conflict(one, motifs) == conflict(other, motifs)
  claim newest_first(motifs, one) == newest_first(motifs, other)

  filter_same(
    every_pair(),
    pair => is_among(pair, one, motifs),
    pair => is_among(pair, other, motifs),
  )
}

// The traced patches that cover a spot, in the player's order.
pub fn traced_at(painting: Painting, spot: Spot, order: [Motif]) -> List<Layer> {
  claim result.map(layer => layer.motif)
    == order.filter(motif => painting.stack(spot).any(layer => layer.motif == motif))
  claim every layer in result { painting.stack(spot).has(layer) }
  claim result == arranged(painting.stack(spot), order)

  stack = painting.stack(spot)
  order.filter_map(motif => stack.first_where(layer => layer.motif == motif))
}

// The patch that the player can put a name to, when they see this layer at a spot. It has to have
// been traced, and its motif has to show there.
pub fn recognized(painting: Painting, seen: Layer?, spot: Spot, order: [Motif]) -> Motif? {
  claim if result is some(named) { seen?.motif == named and order.has(named) }

  motif = try seen?.motif
  if order.has(motif) and painting.patch(motif).figure[spot] { motif } else { none }
}

// What the player's order takes a band to be. `perhaps` means one of these patches, or else one
// that hasn't been traced. A band is unclear if the order doesn't fit the sample, unless no traced
// patch there has its pigment.
pub type Source = patch(Motif) | perhaps(List<Motif>) | untraced | unclear

pub data Band { pigment: Pigment, source: Source }

// A pinprick's sample, from the bottom up.
pub data Sample { bands: List<Band>, fits: Bool }

// An order fits if its patches' pigments turn up in the core in that order. Any bands that are left
// over belong to patches that haven't been traced.
pub fn fits(core: [Pigment], expected: [Layer]) -> Bool {
  lowest = expected.first() else return true
  depth = core.find(lowest.pigment) else return false
  fits(core[depth + 1..], expected[1..])
}

// This is given only what the player knows, so a band's name can't give anything else away.
// `on_top` is the patch that Look names at the spot.
fn explain(core: [Pigment], expected: [Layer], on_top: Motif?) -> Sample {
  claim result.bands.map(band => band.pigment) == core

  if not fits(core, expected) {
    return Sample { bands: core.map(pigment => unmatched(pigment, expected)), fits: false }
  }

  if expected.last() is some(highest) and on_top == highest.motif {
    top = Band { pigment: core[core.size - 1], source: :patch(highest.motif) }
    below = matched(core[..core.size - 1], expected[..expected.size - 1])
    return Sample { bands: below + [top], fits: true }
  }

  Sample { bands: matched(core, expected), fits: true }
}

fn matched(core: [Pigment], expected: [Layer]) -> List<Band> {
  List.filled_by(core.size, depth => Band {
    pigment: core[depth],
    source: source_of(core, depth, expected),
  })
}

// A band that could be either of two patches could be an untraced one too, since the list then fits
// without it.
fn source_of(core: [Pigment], depth: Size, expected: [Layer]) -> Source {
  require depth < core.size

  // No patch that the band could be is left out.
  claim every at, layer in expected {
    if could_be(core, depth, expected, at) { is_true_of(result, layer, [layer.motif]) }
  }

  // It gets a name outright only if the list can't do without it.
  claim if result is :patch(_) { not fits(core[..depth] + core[depth + 1..], expected) }
  claim result != :unclear

  var candidates = List<Motif>()
  for at, layer in expected {
    invariant every tried in 0..at {
      if could_be(core, depth, expected, tried) { candidates.has(expected[tried].motif) }
    }

    if could_be(core, depth, expected, at) { candidates.push(layer.motif) }
  }

  match candidates {
    [] => :untraced
    [only] if not fits(core[..depth] + core[depth + 1..], expected) => :patch(only)
    else => :perhaps(candidates)
  }
}

// A band could be any patch of its pigment that leaves room for the rest, below it and above it.
fn could_be(core: [Pigment], depth: Size, expected: [Layer], at: Size) -> Bool {
  core[depth] == expected[at].pigment
    and fits(core[..depth], expected[..at])
    and fits(core[depth + 1..], expected[at + 1..])
}

fn unmatched(pigment: Pigment, expected: [Layer]) -> Band {
  is_expected = expected.any(layer => layer.pigment == pigment)
  Band { pigment, source: if is_expected { :unclear } else { :untraced } }
}

pub fn sample_at(painting: Painting, spot: Spot, order: [Motif]) -> Sample {
  spec stack = painting.stack(spot)
  claim result.bands.map(band => band.pigment) == painting.core(spot)
  claim result.fits == fits(painting.core(spot), arranged(stack, order))

  // What Look names is the top band, if the list fits and has it highest.
  claim if result.fits
      and recognized(painting, painting.surface(spot), spot, order) is some(named)
      and traced_at(painting, spot, order).last()?.motif == named {
    result.bands.last()?.source == Source.patch(named)
  }

  // If the patches under the needle are listed as they lie, the sample says nothing false.
  claim if traced_at(painting, spot, order) == listed(stack, order) {
    result.fits
      and every depth, layer in stack { is_true_of(result.bands[depth].source, layer, order) }
  }

  on_top = recognized(painting, painting.surface(spot), spot, order)
  (core, expected) = (painting.core(spot), traced_at(painting, spot, order))
  proof true_order_is_explained(stack, order, core, expected, on_top)
  explain(core, expected, on_top)
}

// A sample reads the same in any painting that the player couldn't tell from this one at the spot.
pub proof fn names_give_nothing_away(one: Painting, other: Painting, spot: Spot, order: [Motif]) {
  require one.core(spot) == other.core(spot)
  require traced_at(one, spot, order) == traced_at(other, spot, order)
  require recognized(one, one.surface(spot), spot, order)
    == recognized(other, other.surface(spot), spot, order)
  claim sample_at(one, spot, order) == sample_at(other, spot, order)
}

// Those of the layers that are listed, in the player's order.
pub spec fn arranged(layers: [Layer], order: [Motif]) -> [Layer] {
  order.filter_map(motif => layers.first_where(layer => layer.motif == motif))
}

pub spec fn listed(stack: [Layer], order: [Motif]) -> [Layer] {
  stack.filter(layer => order.has(layer.motif))
}

pub spec fn is_true_of(source: Source, layer: Layer, order: [Motif]) -> Bool {
  match source {
    :patch(motif) => motif == layer.motif
    :perhaps(motifs) => motifs.has(layer.motif) or not order.has(layer.motif)
    :untraced => not order.has(layer.motif)
    :unclear => false
  }
}

proof fn true_order_is_explained(
  stack: [Layer],
  order: [Motif],
  core: [Pigment],
  expected: [Layer],
  on_top: Motif?,
) {
  require core == stack.map(layer => layer.pigment)
  require if on_top is some(motif) { stack.last()?.motif == motif and order.has(motif) }

  spec sample = explain(core, expected, on_top)
  claim if expected == listed(stack, order) {
    sample.fits
      and every depth, layer in stack { is_true_of(sample.bands[depth].source, layer, order) }
  }

  if expected != listed(stack, order) { return }
  true_order_fits_a_core(stack, order, core, expected)
  if on_top is none {
    true_order_is_matched(stack, order, core, expected)
  } else {
    top = stack.size - 1
    true_order_is_matched(stack[..top], order, core[..top], expected[..expected.size - 1])
  }
}

proof fn true_order_is_matched(stack: [Layer], order: [Motif], core: [Pigment], expected: [Layer]) {
  require core == stack.map(layer => layer.pigment) and expected == listed(stack, order)
  claim every depth, layer in stack {
    is_true_of(matched(core, expected)[depth].source, layer, order)
  } by {
    true_source_is_offered(stack, order, core, expected, depth)
  }
}

// The stack itself is one way of matching the list, so what it makes of a band is never ruled out.
proof fn true_source_is_offered(
  stack: [Layer],
  order: [Motif],
  core: [Pigment],
  expected: [Layer],
  depth: Size,
) {
  require core == stack.map(layer => layer.pigment) and expected == listed(stack, order)
  require depth < stack.size
  claim is_true_of(source_of(core, depth, expected), stack[depth], order)

  (under, over) = (stack[..depth], stack[depth + 1..])
  if order.has(stack[depth].motif) {
    at = listed(under, order).size
    true_order_fits_a_core(under, order, core[..depth], expected[..at])
    true_order_fits_a_core(over, order, core[depth + 1..], expected[at + 1..])
  } else {
    true_order_fits_a_core(under + over, order, core[..depth] + core[depth + 1..], expected)
  }
}

// A true order fits any core that ends with the stack's pigments.
proof fn true_order_fits_a_core(
  stack: [Layer],
  order: [Motif],
  core: [Pigment],
  expected: [Layer],
) {
  require stack.size <= core.size and expected == listed(stack, order)
  require every depth, layer in stack { core[core.size - stack.size + depth] == layer.pigment }
  claim fits(core, expected)

  lowest = stack.first() else return
  if not order.has(lowest.motif) {
    true_order_fits_a_core(stack[1..], order, core, expected)
  } else if core.find(lowest.pigment) is some(depth) {
    true_order_fits_a_core(stack[1..], order, core[depth + 1..], expected[1..])
  }
}
