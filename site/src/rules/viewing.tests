import ./fixtures { four_strips, in_column, strip }
import ./probe { aimed }

fn across(light: Light, left: Int, right: Int) -> Viewing {
  Viewing { light, field: Field { left, top: 0, right, bottom: 28 } }
}

test "the eye traces what's on top, and not what's buried" {
  painting = Painting { patches: [strip(:crown, :azurite, 10, 20), strip(:turban, :madder, 0, 30)] }
  expect by_eye.finding(painting) == Finding { traced: [:turban], glimpsed: [] }
}

test "an X-ray traces dense paint at any depth, and lists it without regard to age" {
  expect across(:xray, 0, 80).finding(four_strips()).traced == [:frown, :turban, :sea]
}

test "infrared traces only the highest patch that blocks it" {
  patches = [
    strip(:crown, :azurite, 0, 20), strip(:turban, :bone_black, 0, 20), strip(:sea, :madder, 0, 20),
  ]
  expect across(:infrared, 0, 80).finding(Painting { patches }).traced == [:turban]
}

test "a patch at the edge of a plate is glimpsed until 160 spots of it show" {
  expect across(:xray, 0, 20).finding(four_strips()) == Finding { traced: [:sea], glimpsed: [] }
  expect across(:xray, 0, 27).finding(four_strips())
    == Finding { traced: [:sea], glimpsed: [:turban] }
  expect across(:xray, 0, 28).finding(four_strips()).traced == [:turban, :sea]
}

test "a small patch is traced once half of it shows" {
  painting = Painting { patches: [strip(:grin, :vermilion, 10, 14)] }
  expect across(:xray, 0, 11).finding(painting).traced.is_empty()
  expect across(:xray, 0, 12).finding(painting).traced == [:grin]
}

test "the eye and infrared show which patch is on top, and an X-ray doesn't" {
  expect by_eye.pairs(four_strips()) == [
    Pair { older: :sea, newer: :crown },
    Pair { older: :sea, newer: :turban },
    Pair { older: :crown, newer: :turban },
  ]
  expect across(:xray, 0, 80).pairs(four_strips()).is_empty()

  // The crown is the only patch here that infrared picks up, so there's nothing to compare it with.
  expect across(:infrared, 0, 80).pairs(four_strips()).is_empty()
  darks = Painting {
    patches: [strip(:crown, :azurite, 0, 20), strip(:turban, :bone_black, 10, 30)],
  }

  expect across(:infrared, 0, 80).pairs(darks) == [Pair { older: :crown, newer: :turban }]
}

test "a scan that's aimed at a corner covers a whole plate, and a pinprick shows no shapes" {
  expect of(aimed(:xray, 0)) == some(across(:xray, 0, 56))
  expect of(aimed(:pinprick, in_column(5))) is none
}
