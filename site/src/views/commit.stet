// The player's last two decisions: how many repaintings there were, and whether to go ahead.
import widgets/dialog
import ../game
import ../solvent
import ../rules/study { Count, highest_count }
import ./checks { Checks }
import ./doubts { tally }

pub view Commit() {
  live marked = game.study.marked.size

  <section class="commit" aria-label="Your conclusion">
    <label>
      "How many times was she repainted?"
      <select
        value={game.study.count.map(count => "{count}") else ""}
        on.change={game.set_count(count_in(value))}
      >
        <option value="">"?"</option>
        for count in 1..=highest_count { <option value="{count}">"{count}"</option> }
      </select>
    </label>
    <small class="muted">"Each patch is one repainting, whether or not you've traced it."</small>
    <Checks/>
    <button
      class="primary"
      disabled={game.study.count is none or @marked == 0}
      on.click={ask_to_commit()}
    >
      if @marked == 0 {
        "Mark the patches to remove"
      } else if game.study.count is none {
        "Give your count first"
      } else {
        "Remove {@marked.with_noun("patch", "patches")} for good"
      }
    </button>
  </section>
}

fn count_in(text: Str) -> Count? { Count.of(try text.to_int()) }

action ask_to_commit() {
  skip if running

  asked = copy game.study
  names = asked.order.reversed().filter(motif => asked.marked.has(motif)).map(motif => motif.label)
  warning = if game.doubts.is_empty() { "" } else { " {tally(game.doubts)}." }
  is_sure = await dialog.confirm(
    "There's no undoing this",
    detail: "The solvent will take off: {names.join(", ")}. Your order and your count become final too.{warning}",
    accept: "Apply the solvent",
    decline: "Not yet",
    is_destructive: true,
  )
  if not is_sure { return }
  game.commit(asked)
  Window.scroll_into_view("easel")
  solvent.apply()
}
