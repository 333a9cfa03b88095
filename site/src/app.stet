import browser
import ./paint/brush
import ./paint/stamp { Stamp }
import ./paint/street { Shot }

fn animate(canvas: HTMLCanvasElement) {
  pen = canvas.get_context("2d") else return
  var stamp = Stamp()
  loop {
    brush.fit_to_screen(canvas)
    street.paint(pen, edit stamp, Shot { background: :plain, seed: 1, level: 50 })
    _ = await Window.next_frame()
  }
}

view Page() {
  <main>
    <header><h1>"Carry the Ember Home"</h1></header>
    <canvas
      class="street"
      role="img"
      aria-label="An ember against a plain wall"
      on.mount={await animate(element)}
    ></canvas>
  </main>
}
