// The street, as it's shown until she's home.
import browser
import ../game
import ../paint/brush
import ../paint/stamp { Stamp }
import ../paint/street { Shot }

pub view Street() {
  <canvas
    class="street"
    role="img"
    aria-label="The ember, on a rainy street"
    on.mount={await animate(element)}
  ></canvas>
}

fn animate(canvas: HTMLCanvasElement) {
  pen = canvas.get_context("2d") else return
  var stamp = Stamp()
  loop {
    brush.fit_to_screen(canvas)
    street.paint(pen, edit stamp, shot())
    _ = await Window.next_frame()
  }
}

fn shot() -> Shot {
  outing = game.outing else return Shot { background: :plain, seed: 0, level: 50 }
  match outing.place {
    :stop(here) => Shot { background: here.background, seed: here.seed, level: here.level }
    else => Shot { background: :plain, seed: 0, level: outing.level() }
  }
}
