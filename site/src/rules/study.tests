import ./fixtures { in_column, strip }
import ./probe { aimed }

// Only the turban and the frown are on the surface.
fn portrait() -> Painting {
  Painting {
    patches: [
      strip(:sea, :lead_white, 0, 30),
      strip(:crown, :bone_black, 0, 30),
      strip(:turban, :madder, 0, 30),
      strip(:frown, :madder, 60, 80),
    ],
  }
}

test "a study starts with what the eye can see, and each scan adds what it traces" {
  var study = Study(portrait(), 9)
  expect study.order == [:turban, :frown]
  study.examine(portrait(), aimed(:pinprick, in_column(5)))
  expect study.order == [:turban, :frown]
  study.examine(portrait(), aimed(:xray, in_column(5)))
  study.examine(portrait(), aimed(:infrared, in_column(5)))
  expect study.order == [:crown, :sea, :turban, :frown]
  expect study.funds() == 3
}

test "the last coin can be spent, but no more, and nothing is paid for twice" {
  var study = Study(portrait(), 4)
  study.examine(portrait(), aimed(:xray, 0))
  expect study.examine(portrait(), aimed(:xray, 1)) fails Refusal.repeated
  expect study.examine(portrait(), aimed(:infrared, 0)) fails Refusal.too_costly
  study.examine(portrait(), aimed(:pinprick, 0))
  expect study.funds() == 0
}

test "a patch moves to just after the one that's named" {
  var study = Study(portrait(), 9)
  study.examine(portrait(), aimed(:xray, 0))
  study.move(:sea, :turban)
  expect study.order == [:turban, :sea, :frown]
  study.move(:frown, :turban)
  expect study.order == [:turban, :frown, :sea]
  study.move(:sea, none)
  expect study.order == [:sea, :turban, :frown]
  study.move(:sea, :crown)
  study.move(:crown, none)
  expect study.order == [:sea, :turban, :frown]
}

test "only traced patches can be marked, and nothing is removed before the commit" {
  var study = Study(portrait(), 9)
  study.mark(:crown, true)
  study.mark(:turban, true)
  study.mark(:frown, true)
  study.mark(:frown, false)
  expect study.removed().is_empty()
  study.commit()
  study.mark(:turban, false)
  expect study.removed() == [:turban]
  expect study.examine(portrait(), aimed(:pinprick, 0)) fails Refusal.committed
}

test "a saved study that's overspent isn't believed" {
  overspent = `{"budget":2,"probes":[{"tool":"xray","spot":0}]}`
  expect json.try_decode<Study>(overspent) is none
  expect json.try_decode<Study>(overspent.replace("2", "3")) is not none
}
