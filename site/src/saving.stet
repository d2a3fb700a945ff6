// Keeps the casebook in the browser's storage, so that a reload or a crash refunds nothing and
// undoes nothing. The casebook is the first of these that there is:
// 1. the saved text, if it's undamaged;
// 2. the last one that this tab read or saved, if the text has been damaged since;
// 3. what can be recovered of the damaged text;
// 4. the one that an earlier version saved, or else a blank one.
import storage
import widgets/toasts
import ./cases/casebook { Casebook, Loaded, blank, from_copy, recovered, undamaged }
import ./cases/loss { Loss }

// An earlier version saved in `:local`. That's read, and never written.
live earlier_slot = storage.slot("casebook", blank, from_text: text => recovered(text, blank))

// A slot doesn't give out a text that it has refused, so this is read beside it.
var saved_text = Storage.get(:unsent, "casebook")

// Nothing reads this, since declaring it starts the watch. It hears of another tab's save, and of a
// text that comes back late after a crash.
live _text_watch =
  storage.watch("casebook", on.outside_change: @saved_text = Storage.get(:unsent, "casebook"))

live fallback = match @saved_text {
  some(text) => recovered(text, @earlier_slot.value)
  none => @earlier_slot.value
}

// A browser that's killed can lose a minute of saves in any area but `:unsent`. The slot refuses a
// damaged text, in place of mending it, so that it keeps that text aside at the next save. Other
// files read its `value`, and package.stet keeps them from writing to it.
pub live casebook =
  storage.slot("casebook", @fallback, from_text: undamaged, area: :unsent, shows_notice: false)

// A change goes ahead even if it can't be saved. An examination, a removal or a load passes
// `renews_notice`, so that the player is then told, even if they've dismissed the notice before.
pub fn change<R: Owned, E>(
  make_change: pure fn(edit Casebook) -> R fails E,
  renews_notice: Bool = false,
) -> R {
  answer = @casebook.change(make_change)
  if renews_notice { tell_of_failure.restart() }
  answer
}

task tell_of_failure {
  run while @casebook.has_failed

  // Only a toast with a button goes when its task stops.
  _ = await toasts.show_with_button(
    "Your changes couldn't be saved on this device.",
    "OK",
    kind: :error,
    duration: 0s,
  )
}

pub live loss = @casebook.value.loss

pub fn dismiss(seen: Loss) { change(book => book.dismiss(seen)) }

// This is none if the text can't be read as a copy.
pub fn load(text: Str) -> Loaded? {
  carried = try from_copy(text)
  change(book => book.load(carried), renews_notice: true)
}
