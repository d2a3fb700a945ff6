import browser
import ./cases/case
import ./cases/story
import ./draw/brush
import ./draw/oils { Oils }

fn draw(canvas: HTMLCanvasElement) {
  first = case.numbered(1)
  Oils(first, story.of(first).looks).draw(brush.picture_pen(canvas), [])
}

view Page() {
  <main>
    <canvas role="img" aria-label="The portrait" on.mount={draw(element)}></canvas>
  </main>
}
