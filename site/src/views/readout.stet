// The line under the easel, which says what a tool does, or what's under it.
import ../bench
import ../game
import ../rules/display { Reading, Sight }
import ../rules/pigment { Pigment }
import ./swatch { Swatch }

pub view Readout() {
  <p class="readout" aria-live="polite">
    if bench.aim is some(spot)
        and display.reading(game.case.painting, game.study, bench.mode, spot) is some(reading) {
      {words_for(reading)}
    } else {
      <ModeHint/>
    }
  </p>
}

view ModeHint() {
  match bench.mode {
    :look => "Pick a tool, and then a place on the portrait."
    :result => "This is all that's on the canvas now."
    :archive(_) => "A copy from the family's archive. Pick any year in her history to see another."
    :layers => "Every patch that she was ever given, with the newest on top."
    :preview => "Your tracings, stacked in your order, without those that you've marked."
    :use(
      :pinprick
    ) => "Shows the pigment of every layer at one spot, in order, but not what they depict."
    :use(:infrared) => {
      "Sees through the other pigments, and stops at the first of "
      <Swatches of={Pigment.all.filter(pigment => pigment.blocks_infrared)}/>
    }
    :use(:xray) => {
      "Adds up the dense pigments at any depth, which are "
      <Swatches of={Pigment.all.filter(pigment => pigment.density > 0)}/>
    }
  }
}

view Swatches(of: [Pigment]) {
  for pigment in of {
    <Swatch pigment={pigment}/>
    " "
  }
}

fn words_for(reading: Reading) -> Text {
  match reading {
    :on_top(sight) => "On top here: {name_of(sight)}."
    :under_needle([]) => "No traced patch is under the needle."
    :under_needle(motifs) =>
      "Under the needle: {motifs.reversed().map(motif => motif.label).join(", ")}."
    :infrared(sight) => "Infrared stops here at: {name_of(sight)}."
    :density(sum) => "The density here adds up to {sum}."
  }
}

fn name_of(sight: Sight) -> Str {
  match sight {
    :original => "the original"
    :retouching => "some retouching"
    :patch(motif) => motif.label
  }
}
