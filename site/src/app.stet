import browser
import ./art/motifs { marks_of }
import ./art/sitter { Looks }
import ./draw/brush

fn draw(canvas: HTMLCanvasElement) {
  pen = brush.pen_of(canvas)
  pen.scale(brush.sharpness, brush.sharpness)
  looks = Looks { skin: 0xe9c19f, hair: 0x5a2f18, eyes: 0x5d7048, dress: 0x1f4a52 }
  brush.paint(pen, marks_of(:sea) + marks_of(:curtain) + sitter.figure(looks))
  brush.paint(pen, marks_of(:quiet_smile) + marks_of(:frigate))
}

view Page() {
  <main>
    <canvas
      width="1000"
      height="1250"
      role="img"
      aria-label="The portrait"
      on.mount={draw(element)}
    ></canvas>
  </main>
}
