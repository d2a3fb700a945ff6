// The canvas on the easel, which shows the portrait in whatever light the player has chosen.
import browser
import ../bench
import ../draw/brush { Pen }
import ../draw/oils { Oils }
import ../draw/scans
import ../draw/tracing
import ../draw/swab
import ../solvent { Cleaning }
import ../game
import ../rules/grid { Field }
import ../rules/motif { Motif }
import ../rules/probe { Tool }

type Picture =
  | daylight(removed: List<Motif>)
  | cleaning(Cleaning)
  | xray(plates: List<Field>)
  | infrared(plates: List<Field>)
  | tracings(List<Motif>)
  | layers

// These are slow to paint, so that's done once for each case.
data Sheets { oils: Oils, xray: Pen, infrared: Pen }

live picture: Picture = match bench.mode {
  :use(:xray) => :xray(plates_of(:xray))
  :use(:infrared) => :infrared(plates_of(:infrared))
  :preview => :tracings(game.study.order.filter(motif => not game.study.marked.has(motif)))
  :result if solvent.cleaning is some(now) => :cleaning(now)
  :archive(age) => :daylight(game.case.painting.motifs()[age..])
  :layers => :layers
  else => :daylight(game.study.removed())
}

fn plates_of(tool: Tool) -> List<Field> {
  game.study.probes.filter(probe => probe.tool == tool).map(probe => probe.plate())
}

fn draw(pen: Pen, sheets: Sheets, shown: Picture) {
  match shown {
    :daylight(removed) => sheets.oils.draw(pen, removed)
    :cleaning(now) => {
      rubbed = swab.track(game.case.region(now.going), now.progress)
      sheets.oils.draw_cleaning(pen, now.gone, now.going, rubbed)
    }
    :xray(plates) => draw_scan(pen, sheets.oils, sheets.xray, plates)
    :infrared(plates) => draw_scan(pen, sheets.oils, sheets.infrared, plates)
    :layers => sheets.oils.draw_apart(pen)
    :tracings(motifs) => tracing.collage(pen, game.case, game.story.looks, motifs)
  }
}

fn draw_scan(pen: Pen, oils: Oils, film: Pen, plates: [Field]) {
  oils.draw(pen, [])
  scans.show_plates(pen, film, plates)
}

fn keep_painted(canvas: HTMLCanvasElement) {
  pen = brush.picture_pen(canvas)
  (case, looks) = (game.case, game.story.looks)
  sheets = Sheets {
    oils: Oils(case, looks),
    xray: scans.xray(case, looks),
    infrared: scans.infrared(case, looks),
  }

  loop {
    shown = copy @picture
    draw(pen, sheets, shown)
    await until @picture != shown
  }
}

pub view Portrait() {
  <canvas
    class="portrait"
    key={game.number}
    role="img"
    aria-label="The portrait"
    on.mount={await keep_painted(element)}
  ></canvas>
}

// The needle is aimed by the outlines of the traced patches. They're in a fixed order, so that how
// they cross says nothing about age.
live outlined =
  Motif.all.filter(motif => bench.mode == :use(:pinprick) and game.study.order.has(motif))

fn keep_outlined(canvas: HTMLCanvasElement) {
  pen = brush.picture_pen(canvas)
  loop {
    (motifs, lit) = (copy @outlined, bench.lit)
    brush.clear(pen)
    for motif in motifs { tracing.outline(pen, game.case, motif) }
    if lit is some(motif) { tracing.highlight(pen, game.case, motif) }
    await until @outlined != motifs or bench.lit != lit
  }
}

pub view Outlines() {
  <canvas
    class="outlines"
    key={game.number}
    aria-hidden="true"
    on.mount={await keep_outlined(element)}
  ></canvas>
}
