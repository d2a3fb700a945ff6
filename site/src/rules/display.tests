import ./fixtures { in_column, strip }
import ./probe { aimed }

// The eye sees only the turban, which hides the crown and the sea.
fn portrait() -> Painting {
  Painting {
    patches: [
      strip(:sea, :lead_white, 0, 70),
      strip(:crown, :bone_black, 0, 70),
      strip(:turban, :naples_yellow, 0, 70),
    ],
  }
}

fn after(tools: [Tool]) -> Study {
  var study = Study(portrait(), 9)
  for tool in tools { study.examine(portrait(), aimed(tool, 0)) }
  study
}

fn read_at(study: Study, mode: Mode, column: Int) -> Reading? {
  reading(portrait(), study, mode, in_column(column))
}

test "a scan reads to the edge of its own plate, and not inside the other scan's" {
  expect read_at(after([:xray]), :use(:xray), 55) == Reading.density(4)
  expect read_at(after([:xray]), :use(:xray), 56) is none
  expect read_at(after([:xray]), :use(:infrared), 55) is none
  expect read_at(after([:infrared]), :use(:infrared), 55) == Reading.infrared(:patch(:crown))
  expect read_at(after([:infrared, :pinprick]), :use(:xray), 5) is none
}

test "the eye and the needle name only what's been traced, in the player's order" {
  expect read_at(after([]), :look, 5) == Reading.on_top(:patch(:turban))
  expect read_at(after([]), :look, 75) == Reading.on_top(:original)
  expect read_at(after([]), :use(:pinprick), 5) == Reading.under_needle([:turban])
  expect read_at(after([:xray, :infrared]), :use(:pinprick), 5)
    == Reading.under_needle([:crown, :sea, :turban])
}

test "the archive and the layers show only once the case is closed" {
  var study = after([])
  history = portrait().motifs()
  expect picture(study, each(Mode.archive(1), :layers), history, none) == :daylight([])
  study.commit()
  expect picture(study, :archive(1), history, none) == :daylight([:crown, :turban])
  expect picture(study, :layers, history, none) == :layers
}

test "only a traced patch is outlined or lit up" {
  expect outlined(after([:xray]), :use(:pinprick)) == [:turban, :sea]
  expect lit(after([]), :turban) == Motif.turban and lit(after([]), :sea) is none
}
