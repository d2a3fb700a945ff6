// The patches that have been traced, for the player to put in order and mark for removal.
import browser
import icons { Icon }
import extra/sortable { Sortable }
import ../bench
import ../draw/graphics
import ../draw/tracing
import ../game
import ../rules/motif { Motif }
import ./swatch { Swatch }

pub view Patches() {
  var has_more_above = false
  var has_more_below = false

  fn measure(list: HTMLElement) {
    box = list.get_bounding_client_rect()
    rows = list.query_selector_all("h2, .original").map(row => row.get_bounding_client_rect())
    @has_more_above = rows.any(row => row.top < box.top - 1.0)
    @has_more_below = rows.any(row => row.bottom > box.bottom + 1.0)
  }

  fn follow(list: HTMLElement) {
    list.on_scroll(_ => measure(list))
    ResizeObserver(_ => measure(list)).observe(list)
    loop {
      known = game.study.order.size
      await until game.study.order.size != known
      await next_draw()
      show_finds(list, known)
      measure(list)
    }
  }

  <section class="patches" aria-label="Patches" on.mount={await follow(element)}>
    <h2>"Patches, newest on top"</h2>
    <p class="muted">"Drag them into order of age. Two that don't overlap can go either way."</p>
    // The list is drawn upside down, so the row that a patch lands before is the next oldest.
    <Sortable
      items={game.study.order.reversed()}
      id={motif => motif}
      name={motif => motif.label}
      label="Patches, from the newest"
      on.move={game.move(value.id, value.before)}
    >
      view row(motif) { <Card motif={motif}/> }
    </Sortable>
    <p class="original">"The original portrait"</p>
  </section>
  if @has_more_above {
    <p class="more above" aria-hidden="true"><Icon name={icons.chevron_up}/>"More above"</p>
  }
  if @has_more_below {
    <p class="more below" aria-hidden="true"><Icon name={icons.chevron_down}/>"More below"</p>
  }
}

// New cards come last, so the first of them goes as near to the top as the list will scroll. The
// browser's own `scroll_into_view` would move the page too.
fn show_finds(list: HTMLElement, known: Int) {
  first = list.query_selector("li:nth-of-type({known + 1})") else return
  padding = window.get_computed_style(list).get_property_value("scroll-padding-top")
  clearance = padding.trim_suffix("px").to_float() else panic("patches.css gives it a length")
  top = list.get_bounding_client_rect().top + clearance
  list.scroll_by(top: first.get_bounding_client_rect().top - top)
}

view Card(motif: Motif) {
  live is_marked = game.study.marked.has(motif)

  <div
    class="patch"
    class.marked={@is_marked}
    on.pointerenter={if not event.touch { bench.light_up(motif) }}
    on.pointerleave={bench.light_up(none)}
  >
    <Thumbnail motif={motif}/>
    <div class="words">
      <strong>{motif.label}</strong>
      <small><Swatch pigment={game.case.painting.pigment_of(motif)}/></small>
    </div>
    <label>
      <input
        type="checkbox"
        aria-label="Remove {motif.label}"
        checked={@is_marked}
        on.change={game.mark(motif, checked)}
      />
      "Remove"
    </label>
  </div>
}

pub view Thumbnail(motif: Motif) {
  <canvas
    key={graphics.restarts}
    width="96"
    height="96"
    aria-hidden="true"
    on.mount={tracing.thumbnail(element, game.case, motif)}
  ></canvas>
}
