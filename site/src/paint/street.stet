// The picture of the street, with the ember in the middle of it.
import browser
import ../rules/background { Background, Seed }
import ../rules/glow { Level }
import ./brush { Pen }
import ./scenery
import ./stamp { Stamp }
import ./town

// The picture shows at least this much of the street, whatever its shape.
const least_width = 600.0
const least_height = 600.0

pub data Shot { background: Background, seed: Seed, level: Level }

pub fn paint(pen: Pen, edit stamp: Stamp, shot: Shot) {
  (width, height) = (F64(pen.canvas.width), F64(pen.canvas.height))
  scale = max(min(width / least_width, height / least_height), width / (2.0 * town.reach))
  pen.set_transform(scale, 0, 0, scale, width / 2.0, height / 2.0)
  scenery.paint(pen, shot.background, shot.seed)
  stamp.press(pen, shot.level, width / 2.0, height / 2.0, scale)
}
