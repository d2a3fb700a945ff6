import widgets/dialog
import widgets/toasts
import ./views/commit { Commit }
import ./views/report { Report }
import ./rules/study { Study }
import ./views/patches { Patches }
import ./game
import ./views/casebook { NextCase }
import ./views/masthead { Masthead }
import ./views/history { History }
import ./solvent
import ./views/easel { Easel }
import ./views/evidence { Evidence }
import ./views/letter { Letter }
import ./views/loss { LossNotice }

// Whichever control leads to it, no paint comes off until the player has been asked and said yes.
claim before Study.commit(_) { dialog.confirm returned true }

view Page() {
  <div class="studio dark">
    <Masthead/>
    <Workbench key={game.number}/>
    <dialog.ConfirmDialog/>
    <toasts.ToastList/>
    <LossNotice/>
  </div>
}

view Workbench() {
  <main>
    <div class="desk">
      <div class="commission">
        <p class="brief">
          "Her owners kept having her repainted. Uncover the version that this letter describes."
        </p>
        <Letter/>
      </div>
      <Evidence/>
    </div>
    <Easel/>
    <div class="desk conclusions"><Conclusions/></div>
  </main>
}

view Conclusions() {
  if solvent.cleaning is some(now) {
    <p class="brief" role="status">"Taking off: {now.going.label}…"</p>
    <button on.click={solvent.stop()}>"Skip to the end"</button>
  } else if game.verdict is some(verdict) {
    <Report verdict={verdict}/>
    <NextCase/>
    <History verdict={verdict}/>
  } else {
    <Patches/>
    <Commit/>
  }
}
