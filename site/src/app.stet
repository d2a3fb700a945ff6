import widgets/toasts
import ./views/patches { Patches }
import ./game
import ./views/easel { Easel }
import ./views/evidence { Evidence }
import ./views/letter { Letter }

view Page() {
  <div class="studio dark">
    <header class="masthead">
      <h1>"Under the Painted Smile"</h1>
      <p class="case-name">
        "Case {game.number}: {game.story.sitter} "
        <span class="badge">{game.case.grade.label}</span>
      </p>
      <Purse/>
    </header>
    <main>
      <div class="desk">
        <p class="brief">
          "Her owners kept having her repainted. Uncover the version that this letter describes."
        </p>
        <Letter/>
        <Evidence/>
      </div>
      <Easel/>
      <div class="desk"><Patches/></div>
    </main>
    <toasts.ToastList/>
  </div>
}

view Purse() {
  live funds = game.study.funds()

  <p class="purse" role="status">
    <span class="coins" aria-hidden="true">
      for at in 0..Int(game.study.budget) { <span class="coin" class.spent={at >= @funds}></span> }
    </span>
    "{@funds.with_noun("florin", "florins")} left"
  </p>
}
