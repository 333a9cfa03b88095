// The picture of the street, with the ember in the middle of it.
import browser
import ../rules/shot { Shot }
import ./brush { Pen, box }
import ./girl
import ./scenery
import ./stamp { Stamp }
import ./town { reach }
import ./weather

// The picture shows at least this much of the street, whatever its shape.
const least_width = 620.0
const least_height = 600.0

const paces_between_stops = 8.0

// What moves, apart from the street itself. `fanning` and `shading` are from 0 to 1.
pub data Motion { seconds: F64, fanning: F64, shading: F64 }

pub fn paint(pen: Pen, edit stamp: Stamp, shot: Shot, motion: Motion) {
  (width, height) = (F64(pen.canvas.width), F64(pen.canvas.height))
  scale = max(min(width / least_width, height / least_height), width / (2.0 * reach))
  pen.set_transform(scale, 0, 0, scale, width / 2.0, height / 2.0)
  paint_surroundings(pen, shot, motion)

  // The ember goes on last, so that nothing can be painted over it.
  stamp.press(pen, shot.level, width / 2.0, height / 2.0, scale)
}

fn paint_surroundings(pen: Pen, shot: Shot, motion: Motion) {
  along = eased(shot.progress)
  if shot.from is some(from) {
    way = if shot.is_backward { -1.0 } else { 1.0 }
    if along < 1.0 { scenery.paint_at(pen, from, way * -2.0 * reach * along) }
    if along > 0.0 {
      scenery.paint_at(pen, shot.to, way * (2.0 * reach - 1.0) * (1.0 - along))
    }

    girl.paint(pen, paces_between_stops * along, motion.shading)
  } else {
    scenery.paint_at(pen, shot.to, 0.0)
    girl.paint(pen, 0.0, motion.shading)
    box(pen, "rgb(16 17 20 / {1.0 - along})", -reach, -900.0, 2.0 * reach, 1800.0)
  }

  weather.rain(pen, motion.seconds)
  if motion.fanning > 0.0 { weather.breath(pen, motion.seconds, motion.fanning) }
  if motion.shading > 0.0 { weather.smoke(pen, motion.seconds, motion.shading) }
}

fn eased(progress: F64) -> F64 { progress * progress * (3.0 - 2.0 * progress) }
