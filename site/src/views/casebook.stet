// The list of cases, and the way from one to another.
import widgets/dialog
import ../bench
import ../cases/case { CaseNumber, last_number }
import ../cases/grade
import ../cases/story { sitter_of }
import ../game
import ../rules/verdict { Seal }
import ../solvent
import ../standings
import ./copies { Copies }

// The first case of every grade is on offer from the start.
const fewest_listed = 6

fn open(number: CaseNumber) {
  solvent.stop()
  bench.clear()
  game.open(number)
  Window.scroll_into_view("masthead")
}

pub view NextCase() {
  if CaseNumber.of(game.number + 1) is some(next) {
    <button class="primary" on.click={open(next)}>"Next case: {sitter_of(next)}"</button>
  }
}

pub view Casebook(on.close) {
  live listed = (standings.furthest + 1).clamp(fewest_listed, last_number)

  // Making up a case to judge is slow, so there's one to a frame.
  task recount {
    loop {
      while standings.recount_one() { _ = await Window.next_frame() }

      // A loaded copy may bring more.
      await until standings.has_uncounted
    }
  }

  <dialog.Dialog class="casebook" aria-label="Casebook" on.close={on.close()}>
    <h2>"Casebook"</h2>
    <Copies/>
    <ol>
      for number in 1..=@listed {
        <li>
          <button
            class="plain"
            aria-current={number == game.number}
            autofocus={number == 1}
            on.click={
              open(number)
              on.close()
            }
          >
            <span>"{number}. {sitter_of(number)} " <small>{grade.of(number).label}</small></span>
            <span class="standing">{standing(number)}</span>
          </button>
        </li>
      }
    </ol>
    <footer><button on.click={on.close()}>"Close"</button></footer>
  </dialog.Dialog>
}

fn standing(number: CaseNumber) -> Text {
  match standings.of(number) {
    :unopened => ""
    :begun => "Begun"
    :uncounted => "Closed"
    :closed(seals) => "{seals} of {Seal.all.size} seals"
  }
}
