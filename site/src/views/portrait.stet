// The canvas on the easel, which shows the portrait in whatever light the player has chosen.
import browser
import ../bench
import ../draw/brush { Pen }
import ../draw/graphics
import ../draw/guides
import ../draw/oils { Oils }
import ../draw/scans
import ../draw/tracing
import ../draw/swab
import ../solvent
import ../game
import ../rules/display { Picture }
import ../rules/grid { Field }

// These are slow to paint, so that's done once for each case.
data Sheets { oils: Oils, xray: Pen, infrared: Pen }

live picture =
  display.picture(game.study, bench.mode, game.case.painting.motifs(), solvent.cleaning)

fn draw(pen: Pen, sheets: Sheets, shown: Picture) {
  match shown {
    :daylight(removed) => sheets.oils.draw(pen, removed)
    :cleaning(now) => {
      rubbed = swab.track(game.case.region(now.going), now.progress)
      sheets.oils.draw_cleaning(pen, now.gone, now.going, rubbed)
    }
    :xray(plates) => draw_scan(pen, sheets.oils, sheets.xray, plates)
    :infrared(plates) => draw_scan(pen, sheets.oils, sheets.infrared, plates)
    :layers => sheets.oils.draw_apart(pen)
    :tracings(motifs) => tracing.collage(pen, game.case, game.story.looks, motifs)
  }
}

fn draw_scan(pen: Pen, oils: Oils, film: Pen, plates: [Field]) {
  oils.draw(pen, [])
  scans.show_plates(pen, film, plates)
}

fn keep_painted(canvas: HTMLCanvasElement) {
  pen = brush.picture_pen(canvas)
  (case, looks) = (game.case, game.story.looks)
  sheets = Sheets {
    oils: Oils(case, looks),
    xray: scans.xray(case, looks),
    infrared: scans.infrared(case, looks),
  }

  loop {
    shown = copy @picture
    draw(pen, sheets, shown)
    await until @picture != shown
  }
}

pub view Portrait() {
  <canvas
    class="portrait"
    key={(game.number, graphics.restarts)}
    role="img"
    aria-label="The portrait"
    on.mount={await keep_painted(element)}
  ></canvas>
}

live outlined = display.outlined(game.study, bench.mode)

fn keep_outlined(canvas: HTMLCanvasElement) {
  pen = brush.picture_pen(canvas)
  loop {
    (motifs, guide, lit) = (copy @outlined, copy bench.guide, bench.lit)
    brush.clear(pen)
    if guide is some(shown) {
      guides.draw(pen, game.case, shown)
    } else {
      for motif in motifs { tracing.outline(pen, game.case, motif) }
    }

    if lit is some(motif) { tracing.highlight(pen, game.case, motif) }
    await until @outlined != motifs or bench.guide != guide or bench.lit != lit
  }
}

pub view Outlines() {
  <canvas
    class="outlines"
    key={(game.number, graphics.restarts)}
    aria-hidden="true"
    on.mount={await keep_outlined(element)}
  ></canvas>
}
