// The line under the easel, which says what a tool does, or what's under it.
import ../bench
import ../game
import ../rules/evidence
import ../rules/grid { Spot }
import ../rules/painting { Layer }
import ../rules/pigment { Pigment }
import ../rules/probe { Tool }
import ./swatch { Swatch }

pub view Readout() {
  <p class="readout" aria-live="polite">
    if bench.aim is some(spot) and reading(spot) is some(words) { {words} } else { <Advice/> }
  </p>
}

view Advice() {
  match bench.mode {
    :look => "Pick a tool, and then a place on the portrait."
    :result => "This is all that's on the canvas now."
    :archive(_) => "A copy from the family's archive. Pick any year in her history to see another."
    :layers => "Every patch that she was ever given, with the newest on top."
    :preview => "Your tracings, stacked in your order, without those that you've marked."
    :use(
      :pinprick
    ) => "Shows the pigment of every layer at one spot, in order, but not what they depict."
    :use(:infrared) => {
      "Sees through the other pigments, and stops at the first of "
      <Swatches of={Pigment.all.filter(pigment => pigment.blocks_infrared)}/>
    }
    :use(:xray) => {
      "Adds up the dense pigments at any depth, which are "
      <Swatches of={Pigment.all.filter(pigment => pigment.density > 0)}/>
    }
  }
}

view Swatches(of: [Pigment]) {
  for pigment in of {
    <Swatch pigment={pigment}/>
    " "
  }
}

// A scan can only be read where it's been paid for.
fn reading(spot: Spot) -> Text? {
  painting = game.case.painting
  match bench.mode {
    :look => "On top here: {name_of(painting.surface(spot), spot)}."
    :use(:pinprick) => under_needle(spot)
    :use(:infrared) if is_scanned(:infrared, spot) =>
      "Infrared stops here at: {name_of(painting.infrared(spot), spot)}."
    :use(:xray) if is_scanned(:xray, spot) =>
      "The density here adds up to {painting.density(spot)}."
    else => none
  }
}

fn is_scanned(tool: Tool, spot: Spot) -> Bool {
  game.study.probes.any(probe => probe.tool == tool and probe.plate().has(spot))
}

fn name_of(seen: Layer?, spot: Spot) -> Str {
  if seen is none { return "the original" }
  evidence.recognized(game.case.painting, seen, spot, game.study.order)?.label
    else "some retouching"
}

fn under_needle(spot: Spot) -> Text {
  traced = evidence.traced_at(game.case.painting, spot, game.study.order).reversed()
  if traced.is_empty() { return "No traced patch is under the needle." }
  "Under the needle: {traced.map(layer => layer.motif.label).join(", ")}."
}
