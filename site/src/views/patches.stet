// The patches that have been traced, for the player to put in order and mark for removal.
import browser
import extra/sortable { Sortable }
import ../bench
import ../draw/tracing
import ../game
import ../rules/motif { Motif }
import ./swatch { Swatch }

pub view Patches() {
  <section class="patches" aria-label="Patches">
    <h2>"Patches, newest on top"</h2>
    <p class="muted">"Drag them into order of age. Two that don't overlap can go either way."</p>
    // The list is drawn upside down, so the row that a patch lands before is the next oldest.
    <Sortable
      items={game.study.order.reversed()}
      id={motif => motif}
      name={motif => motif.label}
      label="Patches, from the newest"
      on.move={game.move(value.id, value.before)}
    >
      view row(motif) { <Card motif={motif}/> }
    </Sortable>
    <p class="original">"The original portrait"</p>
  </section>
}

view Card(motif: Motif) {
  live is_marked = game.study.marked.has(motif)

  <div
    class="patch"
    class.marked={@is_marked}
    on.pointerenter={if not event.touch { bench.light_up(motif) }}
    on.pointerleave={bench.light_up(none)}
  >
    <Thumbnail motif={motif}/>
    <div class="words">
      <strong>{motif.label}</strong>
      <small><Swatch pigment={game.case.painting.pigment_of(motif)}/></small>
    </div>
    <label>
      <input
        type="checkbox"
        aria-label="Remove {motif.label}"
        checked={@is_marked}
        on.change={game.mark(motif, checked)}
      />
      "Remove"
    </label>
  </div>
}

pub view Thumbnail(motif: Motif) {
  <canvas
    width="96"
    height="96"
    aria-hidden="true"
    on.mount={tracing.thumbnail(element, game.case, motif)}
  ></canvas>
}
