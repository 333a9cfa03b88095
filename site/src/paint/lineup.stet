// Embers side by side, on one gray strip or each in front of its own scenery.
import browser
import ../rules/background { wall_tone }
import ../rules/glow { Level }
import ../rules/shot { Scene }
import ./brush { Pen, box, gray }
import ./scenery
import ./stamp { Stamp }

// With no `scene`, the ember is on the gray.
pub data Exhibit { level: Level, scene: Scene? = none }

// Each ember gets at least `span` units of the street around it. `cover` is from 0 to 1, and is how
// far the gray has closed over the scenery.
pub fn paint(pen: Pen, edit stamp: Stamp, exhibits: [Exhibit], span: F64, cover: F64) {
  (width, height) = (F64(pen.canvas.width), F64(pen.canvas.height))
  cell = width / F64(exhibits.size)
  scale = min(cell, height) / span
  pen.reset_transform()
  box(pen, gray(wall_tone), 0.0, 0.0, width, height)
  for index, exhibit in exhibits {
    if cover < 1.0 and exhibit.scene is some(scene) {
      backdrop(pen, scene, cell * F64(index), cell, scale)
    }
  }

  box(pen, gray(wall_tone), 0.0, height * (1.0 - cover) / 2.0, width, height * cover)
  for index, exhibit in exhibits {
    stamp.press(pen, exhibit.level, cell * (F64(index) + 0.5), height / 2.0, scale)
  }
}

fn backdrop(pen: Pen, scene: Scene, left: F64, width: F64, scale: F64) {
  height = F64(pen.canvas.height)
  pen.save()
  pen.begin_path()
  pen.rect(left.round(), 0, (left + width).round() - left.round(), height)
  pen.clip()
  pen.set_transform(scale, 0, 0, scale, left + width / 2.0, height / 2.0)
  scenery.paint_at(pen, scene, 0.0)
  pen.restore()
}
