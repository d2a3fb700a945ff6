// What a player can rely on when the page says that a pair is in doubt, or that none is.
import ./clues { fits_the_evidence, fits_the_samples, fits_the_views, is_order_of }
import ./doubt { Doubt, doubts, is_in_doubt, may_lie_under }
import ./evidence { arranged }
import ./grid { Spot }
import ./guide
import ./motif { Motif }
import ./ordering { Pair, is_true_order, lists_before, mixups, overlap }
import ./painting { Painting }
import ./pigment { Pigment }
import ./probe { Probe }
import ./soundness { true_order_fits_any_sample, true_order_fits_any_viewing }
import ./viewing { Viewing, by_eye }

// An order that fits, with nothing in doubt, earns the seal for the order. If it had a pair the
// wrong way round, then the true order, which fits too, would have put that pair in doubt.
pub proof fn no_doubt_means_a_true_order(painting: Painting, probes: [Probe], order: List<Motif>) {
  require painting.has_no_repeats() and can_be_examined(painting, probes)
  require is_order_of(order, order) and every motif in order { painting.motifs().has(motif) }
  require fits_the_evidence(painting, probes, order) and doubts(painting, probes, order).is_empty()
  claim mixups(painting, order).is_empty()

  spec patches = painting.patches
  prove every newer in 0..patches.size {
    every older in 0..newer {
      not (lists_before(order, patches[newer].layer.motif, patches[older].layer.motif)
        and overlap(patches[older], patches[newer]))
    }
  } by {
    mixup_is_in_doubt(painting, probes, order, older, newer)
  }
}

proof fn mixup_is_in_doubt(
  painting: Painting,
  probes: [Probe],
  order: List<Motif>,
  older: Size,
  newer: Size,
) {
  require painting.has_no_repeats() and older < newer < painting.patches.size
  require is_order_of(order, order) and every motif in order { painting.motifs().has(motif) }
  require can_be_examined(painting, probes) and fits_the_evidence(painting, probes, order)

  spec lower = painting.patches[older].layer.motif
  spec upper = painting.patches[newer].layer.motif
  claim if lists_before(order, upper, lower)
      and overlap(painting.patches[older], painting.patches[newer]) {
    is_in_doubt(painting, probes, order, Doubt { first: lower, second: upper })
      and is_in_doubt(painting, probes, order, Doubt { first: upper, second: lower })
      and lower.label != upper.label
  }

  if not lists_before(order, upper, lower) { return }
  truth = painting.motifs().filter(motif => order.has(motif))
  true_order_is_true(painting, order, truth)
  true_order_fits_the_evidence(painting, probes, truth)
  prove every motif in Motif.all { truth.has(motif) == order.has(motif) }
  prove may_lie_under(painting, probes, order, upper, lower)
  prove truth.has(lower) and truth.has(upper) and not lists_before(truth, upper, lower)
  prove lists_before(truth, lower, upper)
  is_witness(painting, probes, order, truth, lower, upper)
  prove painting.patch(lower) == painting.patches[older]
    and painting.patch(upper) == painting.patches[newer]
}

proof fn is_witness(
  painting: Painting,
  probes: [Probe],
  listed: [Motif],
  order: List<Motif>,
  lower: Motif,
  upper: Motif,
) {
  claim if is_order_of(order, painting.motifs().filter(motif => listed.has(motif)))
      and fits_the_evidence(painting, probes, order)
      and lists_before(order, lower, upper) {
    may_lie_under(painting, probes, listed, lower, upper)
  }
}

proof fn true_order_is_true(painting: Painting, listed: [Motif], truth: [Motif]) {
  require painting.has_no_repeats()
    and truth == painting.motifs().filter(motif => listed.has(motif))

  spec motifs = painting.motifs()
  claim is_order_of(truth, truth)
  claim every newer in 0..motifs.size {
    every older in 0..newer { not lists_before(truth, motifs[newer], motifs[older]) }
  }

  claim is_true_order(painting, truth)

  filter_keeps_order(motifs, listed)
}

proof fn filter_keeps_order(motifs: [Motif], listed: [Motif]) {
  require every newer in 0..motifs.size {
    every older in 0..newer { motifs[older] != motifs[newer] }
  }

  spec kept = motifs.filter(motif => listed.has(motif))
  claim every motif in Motif.all { kept.count(other => other == motif) <= 1 }
  claim every newer in 0..motifs.size {
    every older in 0..newer { not lists_before(kept, motifs[newer], motifs[older]) }
  }

  if motifs.size > 0 { filter_keeps_order(motifs[..motifs.size - 1], listed) }
}

proof fn true_order_fits_the_evidence(painting: Painting, probes: [Probe], truth: [Motif]) {
  require painting.has_no_repeats() and is_true_order(painting, truth) and is_order_of(truth, truth)
  require can_be_examined(painting, probes)
  claim fits_the_evidence(painting, probes, truth)

  true_order_fits_any_viewing(painting, truth, by_eye)
  prove every probe in probes { fits_the_evidence(painting, [probe], truth) } by {
    true_order_fits_any_sample(painting, truth, probe.spot)
    if viewing.of(probe) is some(scan) { true_order_fits_any_viewing(painting, truth, scan) }
  }
}

// The same pairs are in doubt in any painting that the player couldn't tell from this one.
pub proof fn doubts_give_nothing_away(
  one: Painting,
  other: Painting,
  probes: [Probe],
  listed: [Motif],
) {
  require can_be_examined(one, probes) and can_be_examined(other, probes)
  require are_traced_alike(one, other, listed) and look_alike(one, other, by_eye, listed)
  require every probe in probes {
    match viewing.of(probe) {
      some(scan) => look_alike(one, other, scan, listed)
      none => one.core(probe.spot) == other.core(probe.spot)
        and arranged(one.stack(probe.spot), listed) == arranged(other.stack(probe.spot), listed)
    }
  }

  // The two can be swapped, so this goes both ways.
  claim every doubt: Doubt {
    if is_in_doubt(one, probes, listed, doubt) { is_in_doubt(other, probes, listed, doubt) }
  } by {
    prove listed.has(doubt.first) and listed.has(doubt.second)
    prove may_lie_under(other, probes, listed, doubt.first, doubt.second)
    prove may_lie_under(other, probes, listed, doubt.second, doubt.first)
    prove one.patch(doubt.first).area == other.patch(doubt.first).area
    prove one.patch(doubt.second).area == other.patch(doubt.second).area
  }

  prove every order: List<Motif> {
    if is_order_of(order, listed) {
      fits_the_evidence(one, probes, order) == fits_the_evidence(other, probes, order)
    }
  } by {
    prove fits_the_views(one, probes, order) == fits_the_views(other, probes, order)
    prove every probe in probes {
      if probe.tool == :pinprick {
        arranged(one.stack(probe.spot), order) == arranged(other.stack(probe.spot), order)
      }
    } by {
      clues.arranging_again(one.stack(probe.spot), listed, order)
      clues.arranging_again(other.stack(probe.spot), listed, order)
    }
  }

  prove every order: List<Motif> {
    is_order_of(order, one.motifs().filter(motif => listed.has(motif)))
        == is_order_of(order, listed)
      and is_order_of(order, other.motifs().filter(motif => listed.has(motif)))
        == is_order_of(order, listed)
  }

  prove every lower: Motif {
    every upper: Motif {
      every order: List<Motif> {
        if is_order_of(order, one.motifs().filter(motif => listed.has(motif)))
            and fits_the_evidence(one, probes, order)
            and lists_before(order, lower, upper) {
          may_lie_under(other, probes, listed, lower, upper)
        }
      }
    }
  }

  prove every lower: Motif {
    every upper: Motif {
      if may_lie_under(one, probes, listed, lower, upper) {
        may_lie_under(other, probes, listed, lower, upper)
      }
    }
  }
}

// The same goes for what the easel outlines and shades, given the same doubts.
pub proof fn guide_gives_nothing_away(
  one: Painting,
  other: Painting,
  listed: [Motif],
  unsettled: [Doubt],
  doubt: Doubt,
) {
  require are_traced_alike(one, other, listed) and unsettled.has(doubt)
  require every pair in unsettled { listed.has(pair.first) and listed.has(pair.second) }

  claim if guide.of(one, listed, unsettled, doubt) returns shown
      and guide.of(other, listed, unsettled, doubt) returns also_shown {
    shown.shading == also_shown.shading
      and (every spot: Spot { shown.shade[spot] == also_shown.shade[spot] })
      and every motif in Motif.all {
        shown.outlines.any(line => line.motif == motif)
          == also_shown.outlines.any(line => line.motif == motif)
      }
  }

  prove one.patch(doubt.first).layer.pigment == other.patch(doubt.first).layer.pigment
  prove one.patch(doubt.second).layer.pigment == other.patch(doubt.second).layer.pigment
  prove one.patch(doubt.first).area == other.patch(doubt.first).area
  prove one.patch(doubt.second).area == other.patch(doubt.second).area
  prove every spot: Spot {
    guide.has_one_and_go_between(one, unsettled, doubt, spot)
      == guide.has_one_and_go_between(other, unsettled, doubt, spot)
  } by {
    go_betweens_are_alike(
      one,
      other,
      listed,
      unsettled,
      doubt.first,
      one.patch(doubt.first).layer.pigment,
      spot,
    )
    go_betweens_are_alike(
      one,
      other,
      listed,
      unsettled,
      doubt.second,
      one.patch(doubt.second).layer.pigment,
      spot,
    )
  }
}

proof fn go_betweens_are_alike(
  one: Painting,
  other: Painting,
  listed: [Motif],
  unsettled: [Doubt],
  motif: Motif,
  pigment: Pigment,
  spot: Spot,
) {
  require are_traced_alike(one, other, listed)
  require every pair in unsettled { listed.has(pair.first) and listed.has(pair.second) }
  claim guide.has_go_between(one, unsettled, motif, pigment, spot)
    == guide.has_go_between(other, unsettled, motif, pigment, spot)
}

// The prover knows nothing of a call that runs out of memory.
spec fn can_be_examined(painting: Painting, probes: [Probe]) -> Bool {
  by_eye.pairs(painting) returns _ and every probe in probes {
    painting.core(probe.spot) returns _
      and painting.stack(probe.spot) returns _
      and if viewing.of(probe) is some(scan) { scan.pairs(painting) returns _ }
  }
}

// Tracing a patch gives its outline and its pigment. The rest of the painting may differ in any
// way.
spec fn are_traced_alike(one: Painting, other: Painting, listed: [Motif]) -> Bool {
  every motif in listed {
    one.motifs().has(motif)
      and other.motifs().has(motif)
      and one.patch(motif).area == other.patch(motif).area
      and one.patch(motif).layer == other.patch(motif).layer
  }
}

// The same listed patches are seen over each other.
spec fn look_alike(one: Painting, other: Painting, view: Viewing, listed: [Motif]) -> Bool {
  every pair: Pair {
    if listed.has(pair.older) and listed.has(pair.newer) {
      view.pairs(one).has(pair) == view.pairs(other).has(pair)
    }
  }
}
