import ./fixtures { four_strips, in_column }
import ./grid { spot_at }

test "the eye sees the top layer, or the original where there's no patch" {
  painting = four_strips()
  seen = [5, 15, 25, 65].map(column => painting.surface(in_column(column))?.motif)
  expect seen == [some(Motif.sea), some(Motif.crown), some(Motif.turban), some(Motif.frown)]
  expect painting.surface(spot_at(5, 50)) is none
}

test "an X-ray adds up the dense paint, however deep it lies" {
  painting = four_strips()
  expect [5, 15, 25, 65].map(column => painting.density(in_column(column))) == [3, 3, 4, 2]
  expect painting.density(spot_at(5, 50)) == 0
}

test "infrared sees through clear pigments, and stops at the first that blocks it" {
  painting = four_strips()
  expect painting.infrared(in_column(25))?.motif == some(Motif.crown)
  expect painting.infrared(in_column(35)) is none
}

test "a pinprick shows every layer at its spot, from the bottom up" {
  expect four_strips().core(in_column(25)) == [:lead_white, :bone_black, :naples_yellow]
  expect four_strips().core(spot_at(5, 50)).is_empty()
}

test "removing a patch reveals whatever was under each part of it" {
  cleaned = four_strips().without([:turban, :frown])
  expect cleaned.surface(in_column(25))?.motif == some(Motif.crown)
  expect cleaned.surface(in_column(35))?.motif == some(Motif.sea)
  expect cleaned.surface(in_column(65)) is none
}
