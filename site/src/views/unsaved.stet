// Tells the player while the browser can't save. Once dismissed, the notice stays away until the
// next examination, removal or load.
import widgets/toasts
import ../game

pub view UnsavedNotice() {
  task tell {
    run while game.is_unsaved
    restart on game.deeds

    // Only a toast with a button goes when its task stops.
    _ = await toasts.show_with_button(
      "Your changes couldn't be saved on this device.",
      "OK",
      kind: :error,
      duration: 0s,
    )
  }
}
