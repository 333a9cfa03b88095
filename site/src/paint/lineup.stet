// Embers side by side, on one gray strip or each in front of its own scenery.
import browser
import ../rules/background { wall_tone }
import ../rules/glow { Level }
import ../rules/shot { Scene }
import ./brush { Pen, box, gray }
import ./scenery
import ./stamp { Stamp }

// With no `scene`, the ember is on the gray.
pub data Exhibit { level: Level, scene: Scene? = none }

// The part of the canvas that one ember has to itself.
data Cell { left: F64, top: F64, width: F64, height: F64 }

// Each ember gets at least `span` units of the street around it. `cover` is from 0 to 1, and is how
// far the gray has closed over the scenery.
pub fn paint(pen: Pen, edit stamp: Stamp, exhibits: [Exhibit], span: F64, cover: F64) {
  (width, height) = (F64(pen.canvas.width), F64(pen.canvas.height))
  pen.reset_transform()
  box(pen, gray(wall_tone), 0.0, 0.0, width, height)
  cells = lay_out(exhibits.size, width, height)
  for index, exhibit in exhibits {
    if cover < 1.0 and exhibit.scene is some(scene) {
      backdrop(pen, scene, cells[index], cells[index].side() / span)
    }
  }

  for cell in cells.filter(it => it.left == 0.0) {
    top = cell.top + cell.height * (1.0 - cover) / 2.0
    box(pen, gray(wall_tone), 0.0, top, width, cell.height * cover)
  }

  for index, cell in cells {
    (x, y) = (cell.left + cell.width / 2.0, cell.top + cell.height / 2.0)
    stamp.press(pen, exhibits[index].level, x, y, cell.side() / span)
  }
}

fn Cell.side(self) -> F64 { min(@width, @height) }

// They take two rows if that makes them larger, so the style sheet decides by the canvas's shape.
fn lay_out(count: Size, width: F64, height: F64) -> List<Cell> {
  (single, double) = (in_rows(1, count, width, height), in_rows(2, count, width, height))
  if double[0].side() > single[0].side() { double } else { single }
}

fn in_rows(rows: Int, count: Size, width: F64, height: F64) -> List<Cell> {
  columns = count.ceil_div(rows)
  (across, down) = (width / F64(columns), height / F64(rows))
  List.filled_by(count, index => Cell {
    left: across * F64(index % columns),
    top: down * F64(index / columns),
    width: across,
    height: down,
  })
}

fn backdrop(pen: Pen, scene: Scene, cell: Cell, scale: F64) {
  (left, top) = (cell.left.round(), cell.top.round())
  pen.save()
  pen.begin_path()
  pen.rect(
    left,
    top,
    (cell.left + cell.width).round() - left,
    (cell.top + cell.height).round() - top,
  )
  pen.clip()
  pen.set_transform(scale, 0, 0, scale, cell.left + cell.width / 2.0, cell.top + cell.height / 2.0)
  scenery.paint_at(pen, scene, 0.0)
  pen.restore()
}
