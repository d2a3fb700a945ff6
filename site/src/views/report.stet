// How the player did, which is shown once the study is committed.
import icons { Icon }
import ../game
import ../rules/motif { Motif }
import ../rules/probe { cost_of }
import ../rules/verdict { Seal, Verdict, plain_seals }

pub view Report(verdict: Verdict) {
  <section class="report" aria-label="The report">
    <h2 tabindex="-1" autofocus>{headline(verdict)}</h2>
    <ul>
      for seal in Seal.all {
        <li class.earned={verdict.earns(seal)}>
          <span
            class="seal"
            role="img"
            aria-label={if verdict.earns(seal) { "Earned" } else { "Missed" }}
          >
            <Icon name={if verdict.earns(seal) { icons.check } else { icons.x }}/>
          </span>
          <p><strong>"{seal.label}. "</strong>{remark(verdict, seal)}</p>
        </li>
      }
    </ul>
    <p class="muted spending">
      "You spent {cost_of(game.study.probes).with_noun("florin", "florins")}. "
      "Someone who knew where to look could have proved it all for {cost_of(game.case.solution)}."
    </p>
  </section>
}

fn headline(verdict: Verdict) -> Str {
  if plain_seals.all(seal => verdict.earns(seal)) {
    "There she is, exactly."
  } else if verdict.earns(:face) {
    "There she is."
  } else if verdict.earns(:care) {
    "She's still in there somewhere."
  } else {
    "Oh dear. That isn't her."
  }
}

fn names(motifs: [Motif]) -> Text { motifs.reversed().map(motif => motif.label).join(", ") }

fn remark(verdict: Verdict, seal: Seal) -> Text {
  match seal {
    :face if verdict.earns(:face) => "This is the version in the letter."
    :face if verdict.left_on.is_empty() => "You went too deep, and took off part of it."
    :face => "Later paint is still on her: {names(verdict.left_on)}."
    :care if verdict.earns(:care) => "Nothing from before the letter was lost."
    :care => "Older paint is gone for good: {names(verdict.lost)}."
    :order => order_remark(verdict)
    :count => count_remark(verdict)
    :proof if verdict.earns(:proof) => "You found every patch, and left nothing in doubt."
    :proof => gaps_in_proof(verdict).join(" ")
  }
}

fn order_remark(verdict: Verdict) -> Text {
  first = verdict.mixups.first()
    else return "The {game.study.order.size} patches that you traced are in a true order."
  others = verdict.mixups.size - 1
  "{first.newer.label} was painted over {first.older.label}."
    + (if others == 0 {
      ""
    } else {
      " You had {others.with_noun("more pair", "more pairs")} the wrong way round."
    })
}

fn count_remark(verdict: Verdict) -> Text {
  truth = "She was repainted {game.case.painting.patches.size} times"
  if game.study.count is some(count) and not verdict.earns(:count) {
    "{truth}, and you said {count}."
  } else {
    "{truth}."
  }
}

fn gaps_in_proof(verdict: Verdict) -> List<Text> {
  var gaps = List<Text>()
  if not verdict.earns(:order) {
    pairs = verdict.mixups.map(pair => "{pair.older.label} over {pair.newer.label}")
    gaps.push("Your order was wrong to put {pairs.join(", ")}.")
  }

  if not verdict.earns(:count) { gaps.push("Your count was wrong.") }
  if not verdict.doubts.is_empty() {
    pairs = verdict.doubts.map(doubt => doubt.label())
    gaps.push("{pairs.size.with_noun("pair was", "pairs were")} in doubt: {pairs.join("; ")}.")
  }

  if not verdict.untraced.is_empty() {
    verb = if verdict.untraced.size == 1 { "was" } else { "were" }
    gaps.push("{names(verdict.untraced)} {verb} never traced.")
  }

  for motif in verdict.unsampled { gaps.push("The buried {motif.label} was in no sample.") }
  gaps
}
