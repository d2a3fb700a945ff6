// The portrait's true history, which is told once the case is closed.
import ../bench
import ../cases/wording { reason }
import ../game
import ../rules/motif { Motif }
import ../rules/verdict { Verdict }

pub view History(verdict: Verdict) {
  <section class="history" aria-label="What really happened">
    <h2>"What really happened"</h2>
    <ol>
      for at, motif in reverse game.case.painting.motifs() key at {
        <Moment age={at + 1} title={motif.label} words={reason(motif)}>
          <Fate motif={motif} verdict={verdict}/>
        </Moment>
      }
      <Moment
        age={0}
        title="The original"
        words="She sat for her portrait, and thought it rather plain."
      ></Moment>
    </ol>
  </section>
}

view Moment(age: Size, title: Str, words: Str, children: view()) {
  <li>
    <button class="plain" aria-pressed={bench.mode == :archive(age)} on.click={look_back(age)}>
      <span class="year">"{game.story.years[age]}"</span>
      <span>
        <strong>{title}</strong>
        if age == game.case.letter_age { " " <span class="badge primary">"The letter"</span> }
        children()
        <small>{words}</small>
      </span>
    </button>
  </li>
}

fn look_back(age: Size) {
  bench.choose(:archive(age))
  Window.scroll_into_view("easel")
}

view Fate(motif: Motif, verdict: Verdict) {
  " "
  if verdict.lost.has(motif) {
    <span class="badge danger">"Lost"</span>
  } else if verdict.left_on.has(motif) {
    <span class="badge warning">"Left on"</span>
  } else if game.study.removed().has(motif) {
    <span class="badge success">"Removed"</span>
  }
  if not game.study.order.has(motif) { " " <span class="badge">"Never traced"</span> }
}
