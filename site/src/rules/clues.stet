// All that the player's evidence says about the order of their list, and the search for an order
// that fits it. The search never sees the painting, so it can't give anything away.
import ./evidence { among, arranged, fits, traced_at }
import ./grid { Spot }
import ./motif { Motif }
import ./ordering { Pair, lists_before }
import ./painting { Layer, Painting }
import ./pigment { Pigment }
import ./probe { Probe }
import ./viewing { by_eye }

// A sample's pigments from the bottom up, and the listed patches that were under the needle.
pub data Core { bands: List<Pigment>, layers: List<Layer> }

// Patches are kept in the order of `Motif.all`, which says nothing about their ages.
pub data Clues { motifs: List<Motif>, seen: List<Pair>, cores: List<Core> }

// The order has each of these patches once, and no others.
pub spec fn is_order_of(order: [Motif], motifs: [Motif]) -> Bool {
  every motif in Motif.all {
    order.has(motif) == motifs.has(motif) and order.count(other => other == motif) <= 1
  }
}

spec fn respects(order: [Motif], seen: [Pair]) -> Bool {
  every pair in seen { not lists_before(order, pair.newer, pair.older) }
}

// This is what the page checks of the player's order: the eye, each scan and each sample.
pub spec fn fits_the_evidence(painting: Painting, probes: [Probe], order: [Motif]) -> Bool {
  fits_the_views(painting, probes, order) and fits_the_samples(painting, probes, order)
}

pub spec fn fits_the_views(painting: Painting, probes: [Probe], order: [Motif]) -> Bool {
  respects(order, by_eye.pairs(painting)) and every probe in probes {
    if viewing.of(probe) is some(scan) { respects(order, scan.pairs(painting)) }
  }
}

pub spec fn fits_the_samples(painting: Painting, probes: [Probe], order: [Motif]) -> Bool {
  every probe in probes {
    if probe.tool == :pinprick {
      fits(painting.core(probe.spot), arranged(painting.stack(probe.spot), order))
    }
  }
}

pub spec fn Clues.fit(self, order: [Motif]) -> Bool {
  is_order_of(order, @motifs)
    and respects(order, @seen)
    and every core in @cores { fits(core.bands, arranged(core.layers, order)) }
}

pub spec fn Clues.leave_room(self, lower: Motif, upper: Motif) -> Bool {
  any order: List<Motif> { @fit(order) and lists_before(order, lower, upper) }
}

// A closed study may list patches that the painting doesn't have, and those are left out.
pub fn of(painting: Painting, probes: [Probe], listed: [Motif]) -> Clues {
  claim every motif in Motif.all {
    result.motifs.has(motif) == (listed.has(motif) and painting.motifs().has(motif))
  }

  claim every order: List<Motif> {
    result.fit(order)
      == (is_order_of(order, result.motifs) and fits_the_evidence(painting, probes, order))
  }

  motifs = Motif.all.filter(motif => listed.has(motif) and painting.motifs().has(motif))
  Clues {
    motifs,
    seen: sightings(painting, probes, motifs),
    cores: cores(painting, probes, motifs),
  }
}

fn sightings(painting: Painting, probes: [Probe], motifs: [Motif]) -> List<Pair> {
  claim every order: List<Motif> {
    if is_order_of(order, motifs) {
      respects(order, result) == fits_the_views(painting, probes, order)
    }
  }

  var seen = by_eye.pairs(painting)
  for at, probe in probes {
    invariant every order: List<Motif> {
      respects(order, seen) == fits_the_views(painting, probes[..at], order)
    }

    if viewing.of(probe) is some(scan) { seen.append(scan.pairs(painting)) }
  }

  among(seen, motifs)
}

fn cores(painting: Painting, probes: [Probe], motifs: [Motif]) -> List<Core> {
  claim every order: List<Motif> {
    if is_order_of(order, motifs) {
      (every core in result { fits(core.bands, arranged(core.layers, order)) })
        == fits_the_samples(painting, probes, order)
    }
  }

  probes
    .filter(probe => probe.tool == :pinprick)
    .map(prick => core_at(painting, prick.spot, motifs))
}

fn core_at(painting: Painting, spot: Spot, motifs: [Motif]) -> Core {
  claim result.bands == painting.core(spot)
  claim every order: List<Motif> {
    if is_order_of(order, motifs) {
      arranged(result.layers, order) == arranged(painting.stack(spot), order)
    }
  } by {
    arranging_again(painting.stack(spot), motifs, order)
  }

  Core { bands: painting.core(spot), layers: traced_at(painting, spot, motifs) }
}

// Whether some order that fits all the clues has this pair this way round.
pub fn Clues.allow(self, pair: Pair) -> Bool {
  proved require @motifs.has(pair.older) and @motifs.has(pair.newer) and pair.older != pair.newer
  claim result == @leave_room(pair.older, pair.newer)

  supposed = Clues { ..self, seen: @seen + [pair] }
  var dead_ends = Set<Progress>()
  supposed.finish(Progress { left: @motifs, used: @cores.map(_ => 0) }, edit dead_ends) is not none
}

// An order is built from the oldest. All that matters of the part that's done is which patches are
// left, and how many bands of each sample it has used up.
data Progress { left: List<Motif>, used: List<Size> }

// This order of the patches that are left would fit.
spec fn Clues.finishes(self, progress: Progress, order: [Motif]) -> Bool {
  is_order_of(order, progress.left)
    and respects(order, @seen)
    and every at, core in @cores { core.fits_above(progress.used[at], order) }
}

spec fn Core.fits_above(self, used: Size, order: [Motif]) -> Bool {
  fits(@bands[used..], arranged(@layers, order))
}

spec fn Clues.is_stage(self, progress: Progress) -> Bool {
  progress.used.size == @cores.size
    and every at, core in @cores { progress.used[at] <= core.bands.size }
}

spec fn Clues.is_dead_end(self, progress: Progress) -> Bool {
  @is_stage(progress) and every order: List<Motif> { not @finishes(progress, order) }
}

// An order of the patches that are left which would fit. Eleven patches have 40 million orders, but
// those go through few different stages.
fn Clues.finish(self, progress: Progress, edit dead_ends: Set<Progress>) -> List<Motif>? {
  proved require @is_stage(progress) and every end in dead_ends { @is_dead_end(end) }
  claim if result is some(order) { @finishes(progress, order) } else { @is_dead_end(progress) }
  claim every end in dead_ends { @is_dead_end(end) }

  if progress.left.is_empty() { return [] }
  if dead_ends.has(progress) { return none }
  for at, next in progress.left {
    invariant every order: List<Motif> {
      if order.size > 0 and progress.left[..at].has(order[0]) { not @finishes(progress, order) }
    }

    further = @after(progress, next) else continue
    rest = @finish(further, edit dead_ends) else continue
    return [next] + rest
  }

  prove every order: List<Motif> { not @finishes(progress, order) } by {
    prove if @finishes(progress, order) {
      order.has(progress.left[0]) and progress.left.has(order[0])
    }
  }

  dead_ends.add(progress)
  none
}

// This is none if the patch can't come next.
fn Clues.after(self, progress: Progress, next: Motif) -> Progress? {
  proved require @is_stage(progress) and progress.left.has(next)
  claim if result is some(further) { @is_stage(further) }
  claim every order: List<Motif> {
    if order.size > 0 and order[0] == next {
      @finishes(progress, order) == (result is some(further) and @finishes(further, order[1..]))
    }
  }

  left = progress.left.filter(motif => motif != next)
  if @seen.any(pair => pair.newer == next and left.has(pair.older)) { return none }
  var used = List<Size>()
  for at, core in @cores { used.push(try core.used_after(progress.used[at], next)) }
  Progress { left, used }
}

// A patch under the needle takes the lowest band of its pigment that's left.
fn Core.used_after(self, used: Size, next: Motif) -> Size? {
  proved require used <= @bands.size
  claim if result is some(now) { now <= @bands.size }
  claim every order: List<Motif> {
    if order.size > 0 and order[0] == next {
      @fits_above(used, order) == (result is some(now) and @fits_above(now, order[1..]))
    }
  } by {
    oldest_is_lowest(@layers, order)
  }

  layer = @layers.first_where(layer => layer.motif == next) else return used
  used + (try @bands[used..].find(layer.pigment)) + 1
}

proof fn oldest_is_lowest(layers: [Layer], order: [Motif]) {
  claim if order.first() is some(oldest) {
    arranged(layers, order) == match layers.first_where(layer => layer.motif == oldest) {
      some(layer) => [layer] + arranged(layers, order[1..])
      none => arranged(layers, order[1..])
    }
  }
}

pub proof fn arranging_again(layers: [Layer], motifs: [Motif], order: [Motif]) {
  claim if every motif in order { motifs.has(motif) } {
    arranged(arranged(layers, motifs), order) == arranged(layers, order)
  }

  if order.size > 0 {
    arranging_again(layers, motifs, order[1..])
    oldest_is_lowest(arranged(layers, motifs), order)
  }
}
