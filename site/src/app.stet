import browser
import ./art/hats
import ./art/sitter { Looks }
import ./art/smiles
import ./draw/brush

fn draw(canvas: HTMLCanvasElement) {
  pen = brush.pen_of(canvas)
  pen.scale(brush.sharpness, brush.sharpness)
  looks = Looks { skin: 0xe9c19f, hair: 0x5a2f18, eyes: 0x5d7048, dress: 0x1f4a52 }
  brush.paint(pen, sitter.plain_wall() + sitter.figure(looks))
  brush.paint(pen, smiles.quiet_smile() + hats.frigate())
}

view Page() {
  <main>
    <canvas
      width="1000"
      height="1250"
      role="img"
      aria-label="The portrait"
      on.mount={draw(element)}
    ></canvas>
  </main>
}
