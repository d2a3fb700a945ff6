// What can be learned by looking at part of the portrait, with the eye or with a scan.
import ./grid { Field, Spot, whole_portrait }
import ./motif { Motif }
import ./ordering { Pair }
import ./painting { Layer, Painting, Patch }
import ./probe { Probe }

pub type Light = daylight | infrared | xray

pub data Viewing { light: Light, field: Field }

pub const by_eye = Viewing { light: :daylight, field: whole_portrait }

// A patch can be traced once half of its figure shows, or this many spots of a large one.
const spots_to_trace = 160

// Fewer spots than this would go unnoticed.
const spots_to_notice = 8

// It's none for a pinprick, which shows no shapes.
pub fn of(probe: Probe) -> Viewing? {
  match probe.tool {
    :pinprick => none
    :infrared => Viewing { light: :infrared, field: probe.plate() }
    :xray => Viewing { light: :xray, field: probe.plate() }
  }
}

// Whether a layer leaves any mark in this light, when nothing is in its way.
pub fn Light.picks_up(self, layer: Layer) -> Bool {
  match self {
    :daylight => true
    :infrared => layer.pigment.blocks_infrared
    :xray => layer.pigment.density > 0
  }
}

// The layers that make up the picture at a spot.
pub fn Light.shown(self, painting: Painting, spot: Spot) -> List<Layer> {
  claim every layer in result { painting.stack(spot).has(layer) and @picks_up(layer) }

  // The eye and infrared get no further than the highest layer that they pick up.
  claim self == :xray or every layer in result {
    painting.stack(spot).filter(other => @picks_up(other)).last() == layer
  }

  match self {
    :daylight => [painting.surface(spot) else return []]
    :infrared => [painting.infrared(spot) else return []]
    :xray => painting.stack(spot).filter(layer => layer.pigment.density > 0)
  }
}

// The spots at which a patch's motif can be made out.
fn Viewing.sightings(self, painting: Painting, patch: Patch) -> List<Spot> {
  claim every at in result {
    @field.has(at) and @light.shown(painting, at).has(patch.layer)
  }

  if not @light.picks_up(patch.layer) { return [] }
  @field.spots().filter(at => patch.figure[at] and @light.shown(painting, at).has(patch.layer))
}

// `glimpsed` has the patches that show too little to be traced. Both lists are in the order of
// `Motif.all`, which gives away nothing about age.
pub data Finding { traced: List<Motif>, glimpsed: List<Motif> }

pub fn Viewing.finding(self, painting: Painting) -> Finding {
  claim result.traced == Motif.all.filter(motif => result.traced.has(motif))
  claim every motif in result.traced + result.glimpsed { @shows(painting, motif) }

  var traced = List<Motif>(), glimpsed = List<Motif>()
  for patch in painting.patches {
    invariant every motif in traced { @shows(painting, motif) }
    invariant every motif in glimpsed { @shows(painting, motif) }

    seen = @sightings(painting, patch).size
    if seen < spots_to_notice { continue }
    spec first = @sightings(painting, patch)[0]
    prove @field.has(first) and @light.shown(painting, first).has(patch.layer)
    prove @shows(painting, patch.layer.motif)
    if seen >= spots_to_trace or 2 * seen >= patch.figure.count(is_inside => is_inside) {
      traced.push(patch.layer.motif)
    } else {
      glimpsed.push(patch.layer.motif)
    }
  }

  Finding {
    traced: Motif.all.filter(motif => traced.has(motif)),
    glimpsed: Motif.all.filter(motif => glimpsed.has(motif)),
  }
}

// The patch is part of the picture somewhere in the field.
spec fn Viewing.shows(self, painting: Painting, motif: Motif) -> Bool {
  any at: Spot {
    @field.has(at) and any layer in @light.shown(painting, at) { layer.motif == motif }
  }
}

// Whether a patch has been traced by the eye, or by one of these scans.
pub spec fn is_traced(painting: Painting, probes: [Probe], motif: Motif) -> Bool {
  by_eye.finding(painting).traced.has(motif)
    or probes.any(probe => probe_traces(painting, probe, motif))
}

pub spec fn probe_traces(painting: Painting, probe: Probe, motif: Motif) -> Bool {
  of(probe) is some(scan) and scan.finding(painting).traced.has(motif)
}

// The newer patch shows at some spot in the field that the older one covers.
pub spec fn Viewing.sees(self, painting: Painting, pair: Pair) -> Bool {
  @light != :xray and any top in painting.patches {
    any hidden in painting.patches {
      pair == Pair { older: hidden.layer.motif, newer: top.layer.motif }
        and hidden.layer != top.layer
        and @light.picks_up(hidden.layer)
        and any at: Spot {
          @field.has(at) and hidden.area[at] and @light.shown(painting, at).has(top.layer)
        }
    }
  }
}

// Which patches are seen to lie on top of which. A patch that shows is newer than any other there
// that this light would have picked up. An X-ray only adds, so it says nothing about order.
pub fn Viewing.pairs(self, painting: Painting) -> List<Pair> {
  claim every pair in result { @sees(painting, pair) }

  if @light == :xray { return [] }

  var pairs = List<Pair>()
  for top in painting.patches {
    seen = @sightings(painting, top)
    for hidden in painting.patches {
      if hidden.layer == top.layer or not @light.picks_up(hidden.layer) { continue }
      if seen.count(at => hidden.area[at]) >= spots_to_notice {
        pairs.push(Pair { older: hidden.layer.motif, newer: top.layer.motif })
      }
    }
  }

  pairs
}
