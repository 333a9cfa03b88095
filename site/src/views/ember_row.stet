// A canvas of embers side by side.
import browser
import ../paint/brush
import ../paint/lineup { Exhibit }
import ../paint/stamp { Stamp }

const seconds_to_cover = 0.9

// The exhibits are read once, so give it a `key` if they can change.
pub view EmberRow(exhibits: List<Exhibit>, span: F64, shows_scenery: Bool, ...canvas) {
  var was_wiped = false

  live wanted_cover = if shows_scenery { 0.0 } else { 1.0 }

  fn animate(canvas: HTMLCanvasElement) {
    pen = canvas.get_context("2d") else return
    canvas.on_contextrestored(_ => @was_wiped = true)
    var stamp = Stamp(), cover = @wanted_cover, painted = (0, 0, -1.0)
    var last_frame = await Window.next_frame()
    loop {
      brush.fit_to_screen(canvas)

      // A graphics restart wipes every canvas, and the stamp's own may not be back yet.
      if @was_wiped { stamp = Stamp() }
      if @was_wiped or painted != (canvas.width, canvas.height, cover) {
        @was_wiped = false
        lineup.paint(pen, edit stamp, exhibits, span, cover)
        painted = (canvas.width, canvas.height, cover)
      }

      now = await Window.next_frame()
      step = if brush.prefers_stillness() {
        1.0
      } else {
        (now - last_frame) / 1000.0 / seconds_to_cover
      }

      cover = @wanted_cover.clamp(cover - step, cover + step)
      last_frame = now
    }
  }

  <canvas role="img" on.mount={await animate(element)} ...></canvas>
}
