// The pairs of patches that the evidence allows either way round.
import ../bench
import ../game
import ../rules/doubt { Doubt }

pub fn tally(doubts: [Doubt]) -> Text { "{doubts.size.with_noun("pair is", "pairs are")} in doubt" }

// The focus stays on the button, since a second Enter on the easel would pay for a pinprick.
fn choose(doubt: Doubt) {
  bench.choose_doubt(doubt)
  if bench.doubt is none { return }
  Window.scroll_into_view("easel")

  // In a window that's too low for all of the easel, the portrait comes first.
  Window.scroll_into_view("stage")
}

pub view Doubts() {
  <section class="doubts" aria-label="Doubts">
    if game.doubts.is_empty() {
      <p class="muted">"Nothing is in doubt among the patches that you've traced."</p>
    } else {
      <h3>{tally(game.doubts)}</h3>
      <small class="muted">
        "Your evidence allows either on top. Choose one to see where to prick."
      </small>
      <ul>
        for doubt in game.doubts key doubt.label() {
          <li>
            <button class="small" aria-pressed={bench.doubt == doubt} on.click={choose(doubt)}>
              {doubt.label()}
            </button>
          </li>
        }
      </ul>
    }
  </section>
}
