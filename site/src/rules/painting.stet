// A portrait is one fixed list of patches over an original that can't be removed. Whatever the
// player sees or measures at a spot is worked out from the `stack` of layers there.
import ./grid { Mask, Spot }
import ./motif { Motif }
import ./pigment { Pigment }

pub data Layer { motif: Motif, pigment: Pigment }

// `area` is all that the patch covers. `figure` is the part of that where its motif can be made
// out, and the rest was painted to match its surroundings. `design` is the figure, along with any
// gap that a background left for a hat, which the next hat's painter filled in to match.
pub data Patch { layer: Layer, area: Mask, figure: Mask, design: Mask }

// The oldest patch comes first.
pub data Painting { patches: List<Patch> }

pub fn Painting.motifs(self) -> List<Motif> { @patches.map(patch => patch.layer.motif) }

// This is so of every case, which is why a motif can name a patch.
pub spec fn Painting.has_no_repeats(self) -> Bool {
  every newer in 0..@patches.size {
    every older in 0..newer { @patches[older].layer.motif != @patches[newer].layer.motif }
  }
}

pub fn Painting.patch(self, motif: Motif) -> read Patch {
  @patches.first_where(patch => patch.layer.motif == motif)
    else panic("the painting has no such patch")
}

pub fn Painting.pigment_of(self, motif: Motif) -> Pigment { @patch(motif).layer.pigment }

// The layers at a spot, from the bottom up.
pub fn Painting.stack(self, spot: Spot) -> List<Layer> {
  claim result == @patches.filter(patch => patch.area[spot]).map(patch => patch.layer)

  var layers = List<Layer>()
  for patch in @patches {
    if patch.area[spot] { layers.push(patch.layer) }
  }

  layers
}

// What the eye sees at a spot, which is none where the original shows.
pub fn Painting.surface(self, spot: Spot) -> Layer? { @stack(spot).last() }

// What an X-ray reads at a spot.
pub fn Painting.density(self, spot: Spot) -> Int {
  claim result
    == @patches.sum(patch => if patch.area[spot] { patch.layer.pigment.density } else { 0 })

  @stack(spot).sum(layer => layer.pigment.density)
}

// What infrared sees at a spot, which is none where it gets down to the original.
pub fn Painting.infrared(self, spot: Spot) -> Layer? {
  spec layers = @stack(spot)
  claim (result is none) == every layer in layers { not layer.pigment.blocks_infrared }
  claim if result is some(seen) {
    seen.pigment.blocks_infrared and any depth in 0..layers.size {
      layers[depth] == seen
        and every above in depth + 1..layers.size { not layers[above].pigment.blocks_infrared }
    }
  }

  @stack(spot).last_where(layer => layer.pigment.blocks_infrared)
}

// What a pinprick brings up, from the bottom up. It shows pigments, and not what they depict.
pub fn Painting.core(self, spot: Spot) -> List<Pigment> {
  claim result.size == @patches.count(patch => patch.area[spot])
  claim every depth, layer in @stack(spot) { result[depth] == layer.pigment }

  @stack(spot).map(layer => layer.pigment)
}

// The portrait as it was after this many repaintings.
pub fn Painting.at_age(self, age: Size) -> Painting {
  require age <= @patches.size

  Painting { patches: @patches[..age] }
}

pub fn Painting.without(self, removed: [Motif]) -> Painting {
  Painting { patches: @patches.filter(patch => not removed.has(patch.layer.motif)) }
}

// Removal takes the chosen layers out of every stack, and leaves the others as they lay. So the eye
// then sees the highest layer that wasn't chosen.
pub proof fn removal_reveals_what_lay_beneath(painting: Painting, removed: [Motif], spot: Spot) {
  spec kept = painting.stack(spot).filter(layer => not removed.has(layer.motif))
  claim painting.without(removed).stack(spot) == kept
  claim painting.without(removed).surface(spot) == kept.last()

  removal_filters_the_stack(painting.patches, removed, spot)
}

pub spec fn layers_at(patches: [Patch], spot: Spot) -> [Layer] {
  patches.filter(patch => patch.area[spot]).map(patch => patch.layer)
}

proof fn removal_filters_the_stack(patches: [Patch], removed: [Motif], spot: Spot) {
  claim layers_at(patches.filter(patch => not removed.has(patch.layer.motif)), spot)
    == layers_at(patches, spot).filter(layer => not removed.has(layer.motif))

  if patches.size > 0 {
    removal_filters_the_stack(patches[..patches.size - 1], removed, spot)
  }
}
