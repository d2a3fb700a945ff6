// The pairs of patches that the evidence allows either way round.
import ../game
import ../rules/doubt { Doubt }

pub fn tally(doubts: [Doubt]) -> Text { "{doubts.size.with_noun("pair is", "pairs are")} in doubt" }

pub view Doubts() {
  <section class="doubts" aria-label="Doubts">
    if game.doubts.is_empty() {
      <p class="muted">"Nothing is in doubt among the patches that you've traced."</p>
    } else {
      <h3>{tally(game.doubts)}</h3>
      <ul>
        for doubt in game.doubts key doubt.label() { <li>{doubt.label()}</li> }
      </ul>
    }
  </section>
}
