// The old letter, which describes the version to uncover.
import ../game

pub view Letter() {
  live letter = game.story.letter

  <article class="letter" aria-label="The letter">
    <p class="date">"{@letter.place}, {@letter.year}"</p>
    <p>"Dear {@letter.reader},"</p>
    <p class="words">
      for at, passage in @letter.body key at {
        if passage.is_clue { <em>{passage.text}</em> } else { {passage.text} }
      }
    </p>
    <p class="signature">"Your cousin, {@letter.writer}"</p>
  </article>
}
