import ./fixtures { four_strips, in_column, strip }
import ./painting { Patch }
import ./viewing { by_eye }

fn names(found: Sample) -> List<Text> {
  found.bands.map(band => match band.source {
    :patch(motif) => motif.name
    :perhaps(motifs) => "{motifs.reversed().map(motif => motif.name).join(" or ")} or untraced"
    :untraced => "untraced"
    :unclear => "?"
  })
}

test "a sample's bands are named after the patches that the order puts there" {
  found = sample_at(four_strips(), in_column(25), [:frown, :sea, :crown, :turban])
  expect found.fits and names(found) == ["sea", "crown", "turban"]
}

test "a band that no traced patch accounts for is left without a name" {
  found = sample_at(four_strips(), in_column(25), [:sea, :turban])
  expect found.fits and names(found) == ["sea", "untraced", "turban"]
}

test "an order that doesn't fit a sample names none of its bands" {
  found = sample_at(four_strips(), in_column(25), [:sea, :turban, :crown])
  expect not found.fits and names(found) == ["?", "?", "?"]
  expect names(sample_at(four_strips(), in_column(25), [:turban, :sea])) == ["?", "untraced", "?"]
}

test "twins fit a sample either way, so their names give nothing away" {
  twins = Painting { patches: [strip(:crown, :azurite, 0, 20), strip(:turban, :azurite, 0, 20)] }
  found = sample_at(twins, in_column(5), [:turban, :crown])
  expect found.fits and names(found) == ["turban", "crown"]
}

test "the true order fits every sample, whichever patches are traced" (
  layers: List<(Pigment, Bool)>,
) {
  expected = layers.filter(layer => layer.1).map(layer => Layer { motif: :sea, pigment: layer.0 })
  expect explain(layers.map(layer => layer.0), expected, none).fits
}

// Every way to give these layers a band each, in order, as the name that each band then has.
fn matchings(core: [Pigment], layers: [Layer]) -> List<List<Text>> {
  if core.is_empty() {
    return if layers.is_empty() { [[]] } else { [] }
  }

  var ways = List<List<Text>>()
  for rest in matchings(core[1..], layers) { ways.push(["untraced"] + rest) }
  if layers.first() is some(lowest) and lowest.pigment == core[0] {
    for rest in matchings(core[1..], layers[1..]) { ways.push(["{lowest.motif.name}"] + rest) }
  }

  ways
}

// One layer of a made-up stack. With so few pigments, most stacks have twins. The layers that have
// a rank are listed by it, so the list may be in any order.
data Coat { is_yellow: Bool, is_white: Bool, rank: Rank? }
type Rank = Int where 0 <= it <= 2
type Coats = List<Coat> where it.size <= 7

test "a band is offered just the names that some way of matching the list gives it" (
  coats: Coats,
  shows_its_motif: Bool,
) {
  var patches = List<Patch>(), ranked = List<(Rank, Layer)>()
  for at, coat in coats {
    pigment: Pigment = if coat.is_yellow {
      :naples_yellow
    } else if coat.is_white {
      :lead_white
    } else {
      :azurite
    }

    patch = strip(Motif.all[at], pigment, 0, 20)
    if coat.rank is some(rank) { ranked.push((rank, patch.layer)) }
    figure = strip(Motif.all[at], pigment, if shows_its_motif { 0 } else { 10 }, 20).figure
    patches.push(Patch { ..patch, figure })
  }

  list = ranked.sorted_by(entry => entry.0).map(entry => entry.1)
  found = sample_at(Painting { patches }, in_column(5), list.map(layer => layer.motif))
  var ways = matchings(patches.map(patch => patch.layer.pigment), list)
  expect found.fits == not ways.is_empty()
  if not found.fits { return }

  if shows_its_motif and list.last() is some(highest) and highest == patches.last()?.layer {
    ways.retain(way => way[way.size - 1] == highest.motif.name)
  }

  choices = list.reversed().map(layer => "{layer.motif.name}") + ["untraced"]
  for depth, name in names(found) {
    expect name == choices.filter(choice => ways.any(way => way[depth] == choice)).join(" or ")
  }
}

test "an order conflicts with the surface if it buries what's on top" {
  seen = by_eye.pairs(four_strips())
  expect conflict(seen, [:sea, :crown, :turban]) is none
  expect conflict(seen, [:sea, :turban, :crown]) == some(Pair { older: :crown, newer: :turban })
}

test "what's in plain sight can be put in an order that fits it" {
  sorted = newest_first([:frown, :sea, :crown, :turban], by_eye.pairs(four_strips()))
  expect sorted == [:frown, :turban, :crown, :sea]
}

// The crown and the turban overlap only under the column, so the eye can't tell which is older.
test "of two sightings that an order goes against, the one that's named doesn't depend on age" {
  (sea, column) = (strip(:sea, :azurite, 0, 80), strip(:column, :madder, 25, 45))
  (crown, turban) = (strip(:crown, :madder, 10, 40), strip(:turban, :madder, 30, 60))
  one = Painting { patches: [sea, crown, turban, column] }
  other = Painting { patches: [sea, turban, crown, column] }
  order = [Motif.crown, :turban, :sea, :column]
  expect conflict(by_eye.pairs(one), order) == some(Pair { older: :sea, newer: :crown })
  expect conflict(by_eye.pairs(other), order) == some(Pair { older: :sea, newer: :crown })
}
