// Tells the player of any saved cases that couldn't be read.
import widgets/toasts
import ../cases/loss { Loss }
import ../saving

pub view LossNotice() {
  task tell {
    restart on saving.loss

    seen = saving.loss else return

    // Only a toast with a button says when it's gone. Its × counts as well.
    _ = await toasts.show_with_button(message(seen), "OK", kind: :warning, duration: 0s)
    saving.dismiss(seen)
  }
}

fn message(loss: Loss) -> Text {
  var sentences = List<Text>()
  match loss.unnamed {
    :nothing => {}
    :part =>
      sentences.push("Part of the saved casebook couldn't be read, so a case may be missing.")
    :whole => sentences.push("The saved casebook couldn't be read.")
  }

  numbers = loss.cases.sorted().map(number => "{number}")
  if numbers is [only] {
    sentences.push("The notes on case {only} couldn't be read, so it starts afresh.")
  } else if numbers.last() is some(last) {
    others = numbers[..numbers.size - 1].join(", ")
    sentences.push("The notes on cases {others} and {last} couldn't be read, so they start afresh.")
  }

  sentences.join(" ")
}
