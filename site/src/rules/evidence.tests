import ./fixtures { band, in_column, sample }
import ./viewing { by_eye }

fn names(found: Sample) -> List<Str> {
  found.bands.map(band => match band.source {
    :patch(motif) => motif.name
    :untraced => "untraced"
    :unclear => "?"
  })
}

test "a sample's bands are named after the patches that the order puts there" {
  found = sample_at(sample(), in_column(25), [:frown, :sea, :crown, :turban])
  expect found.fits and names(found) == ["sea", "crown", "turban"]
}

test "a band that no traced patch accounts for is left without a name" {
  found = sample_at(sample(), in_column(25), [:sea, :turban])
  expect found.fits and names(found) == ["sea", "untraced", "turban"]
}

test "an order that doesn't fit a sample names none of its bands" {
  found = sample_at(sample(), in_column(25), [:sea, :turban, :crown])
  expect not found.fits and names(found) == ["?", "?", "?"]
  expect names(sample_at(sample(), in_column(25), [:turban, :sea])) == ["?", "untraced", "?"]
}

test "twins fit a sample either way, so their names give nothing away" {
  twins = Painting { patches: [band(:crown, :azurite, 0, 20), band(:turban, :azurite, 0, 20)] }
  found = sample_at(twins, in_column(5), [:turban, :crown])
  expect found.fits and names(found) == ["turban", "crown"]
}

test "the true order fits every sample, whichever patches are traced" (
  layers: List<(Pigment, Bool)>,
) {
  expected = layers.filter(layer => layer.1).map(layer => Layer { motif: :sea, pigment: layer.0 })
  expect explain(layers.map(layer => layer.0), expected).fits
}

test "an order conflicts with the surface if it buries what's on top" {
  seen = by_eye.pairs(sample())
  expect conflict(seen, [:sea, :crown, :turban]) is none
  expect conflict(seen, [:sea, :turban, :crown]) == some(Pair { older: :crown, newer: :turban })
}

test "what's in plain sight can be put in an order that fits it" {
  sorted = newest_first([:frown, :sea, :crown, :turban], by_eye.pairs(sample()))
  expect sorted == [:frown, :turban, :crown, :sea]
}
