// The title, the purse and the buttons along the top.
import icons { Icon }
import ./help { Help }
import ../game
import ./casebook { Casebook }

pub view Masthead() {
  var shows_casebook = false
  var shows_help = false

  <header id="masthead" class="masthead">
    <h1>"Under the Painted Smile"</h1>
    <p class="case-name">
      "Case {game.number}: {game.story.sitter} "
      <span class="badge">{game.case.grade.label}</span>
    </p>
    <Purse/>
    <nav>
      <button class="ghost small" on.click={@shows_help = true}>
        <Icon name={icons.circle_question_mark}/>"Help"
      </button>
      <button class="ghost small" on.click={@shows_casebook = true}>
        <Icon name={icons.book_open}/>"Casebook"
      </button>
    </nav>
    if @shows_casebook { <Casebook on.close={@shows_casebook = false}/> }
    if @shows_help { <Help on.close={@shows_help = false}/> }
  </header>
}

view Purse() {
  live funds = game.study.funds()

  <p class="purse" role="status">
    <span class="coins" aria-hidden="true">
      for at in 0..Int(game.study.budget) { <span class="coin" class.spent={at >= @funds}></span> }
    </span>
    "{@funds.with_noun("florin", "florins")} left"
  </p>
}
