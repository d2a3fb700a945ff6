// Plays out a removal, one patch at a time. It's only a show, since the study is already committed.
import ./game
import ./rules/display { Cleaning }
import ./rules/motif { Motif }

const milliseconds_for_a_patch = 1100.0

pub var cleaning: Cleaning? = none

pub action apply() {
  skip if running

  if Window.matches_media("(prefers-reduced-motion: reduce)") { return }
  removed = game.study.removed()
  newest_first = game.case.painting.motifs().reversed().filter(motif => removed.has(motif))
  for at, going in newest_first { await rub_off(copy newest_first[..at], going) }
  @cleaning = none
}

pub fn stop() {
  apply.stop()
  @cleaning = none
}

fn rub_off(take gone: List<Motif>, going: Motif) {
  @cleaning = Cleaning { gone, going, progress: 0 }
  start = await Window.next_frame()
  loop {
    progress = (await Window.next_frame() - start) / milliseconds_for_a_patch
    if progress >= 1.0 { return }
    if edit @cleaning is some(now) { now.progress = progress }
  }
}
