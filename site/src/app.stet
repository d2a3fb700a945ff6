import widgets/dialog
import widgets/toasts
import ./views/commit { Commit }
import ./views/report { Report }
import ./rules/study { Study }
import ./views/patches { Patches }
import ./game
import ./views/history { History }
import ./solvent
import ./views/easel { Easel }
import ./views/evidence { Evidence }
import ./views/letter { Letter }

// Whichever control leads to it, no paint comes off until the player has been asked and said yes.
claim before Study.commit(_) { dialog.confirm returned true }

view Page() {
  <div class="studio dark">
    <header class="masthead">
      <h1>"Under the Painted Smile"</h1>
      <p class="case-name">
        "Case {game.number}: {game.story.sitter} "
        <span class="badge">{game.case.grade.label}</span>
      </p>
      <Purse/>
    </header>
    <main>
      <div class="desk">
        <p class="brief">
          "Her owners kept having her repainted. Uncover the version that this letter describes."
        </p>
        <Letter/>
        <Evidence/>
      </div>
      <Easel/>
      <div class="desk">
        if solvent.cleaning is some(now) {
          <p class="brief cleaning" role="status">"Taking off: {now.going.label}…"</p>
          <button on.click={solvent.stop()}>"Skip to the end"</button>
        } else if game.verdict is some(verdict) {
          <Report verdict={verdict}/>
          <History verdict={verdict}/>
        } else {
          <Patches/>
          <Commit/>
        }
      </div>
    </main>
    <dialog.ConfirmDialog/>
    <toasts.ToastList/>
  </div>
}

view Purse() {
  live funds = game.study.funds()

  <p class="purse" role="status">
    <span class="coins" aria-hidden="true">
      for at in 0..Int(game.study.budget) { <span class="coin" class.spent={at >= @funds}></span> }
    </span>
    "{@funds.with_noun("florin", "florins")} left"
  </p>
}
