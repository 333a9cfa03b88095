// The street, as it's shown until she's home.
import browser
import ../game
import ../paint/brush
import ../paint/stamp { Stamp }
import ../paint/street { Motion }
import ../rules/shot { Shot }

pub view Street() {
  <canvas
    class="street"
    role="img"
    aria-label={description()}
    on.mount={await animate(element)}
  ></canvas>
}

fn description() -> Text {
  match game.outing?.place {
    none => "A girl carries a glowing coal down a rainy street"
    some(:stop(here)) => "The ember, against its background: {here.background.label}"
    some(:lender) => "The borrowed coal, against a plain wall"
    some(:door) => "Her own front door"
  }
}

fn animate(canvas: HTMLCanvasElement) {
  pen = canvas.get_context("2d") else return
  var stamp = Stamp()
  var motion = Motion { seconds: 0.0, fanning: 0.0, shading: 0.0 }
  var last_frame = await Window.next_frame()
  loop {
    brush.fit_to_screen(canvas)
    if brush.prefers_stillness() {
      street.paint(pen, edit stamp, held_still(current_shot(motion.seconds)), Motion {
        ..motion,
        seconds: 0.0,
      })
    } else {
      street.paint(pen, edit stamp, current_shot(motion.seconds), motion)
    }

    now = await Window.next_frame()

    // A hidden tab gets no frames, so a long gap counts as a short one.
    motion = advanced(motion, min(now - last_frame, 250.0) / 1000.0)
    last_frame = now
  }
}

fn current_shot(seconds: F64) -> Shot {
  outing = game.outing else return shot.on_stroll(seconds)
  shot.on_outing(outing, game.progress())
}

// For those who'd rather the street didn't slide past, each scene fades in where it is.
fn held_still(moving: Shot) -> Shot {
  if moving.progress == 0.0 { moving } else { Shot { ..moving, from: none } }
}

fn advanced(motion: Motion, seconds: F64) -> Motion {
  Motion {
    seconds: motion.seconds + seconds,
    fanning: ramped(motion.fanning, game.is_seen_to(:fan), seconds),
    shading: ramped(motion.shading, game.is_seen_to(:shade), seconds),
  }
}

fn ramped(strength: F64, is_on: Bool, seconds: F64) -> F64 {
  (strength + seconds * if is_on { 6.0 } else { -3.0 }).clamp(0.0, 1.0)
}
