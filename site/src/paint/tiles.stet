// A checkered wall, partly in light and partly in shade, with the ember over its middle tile.
import browser
import random { Rng }
import ../rules/background { Surround }
import ./brush { Pen, box, gray, line, shape }
import ./houses
import ./town { ground }

const tile_width = 96.0
const tile_height = 112.0
const half = 4.5 * tile_width
const top = -1.5 * tile_height

// How much of the light is left in the shade.
const shade = 0.36

// A balcony's shadow falls across the ember. The tiles are painted as they'd be in the light, so
// that the shadow brings them down to `tones`.
pub fn paint_shadowed(pen: Pen, edit rng: Rng, tones: Surround) {
  wall(pen, edit rng, Surround { behind: in_light(tones.behind), beside: in_light(tones.beside) })
  cast_shade(pen, 0.28 + 0.14 * rng.float(), 1.0 - shade, 0.0)
  balcony(pen, -60.0)
  for side in [-1.0, 1.0] { houses.reflection(pen, edit rng, side * 310.0, 240.0, 0.22) }
}

// A lamp's beam falls across the ember, and the rest of the wall is in shade.
pub fn paint_lamplit(pen: Pen, edit rng: Rng, tones: Surround) {
  wall(pen, edit rng, tones)
  cast_shade(pen, 0.28 + 0.14 * rng.float(), 0.0, 1.0 - shade / 2.0)
  houses.lantern(pen, -66.0, top - 34.0)
  houses.reflection(pen, edit rng, 90.0, 300.0, 0.3)
}

fn in_light(tone: Int) -> Int { (F64(tone) / shade).round().to_int_clamped(0, 255) }

fn wall(pen: Pen, edit rng: Rng, tones: Surround) {
  houses.neighbors(pen, edit rng, half + 14.0, 18, 0.4)
  houses.front(pen, edit rng, -half - 14.0, 2.0 * half + 28.0, 20)
  for row in -1..=2 {
    y = (F64(row) - 0.5) * tile_height
    for column in -4..=4 {
      tone = if (row + column) % 2 == 0 { tones.behind } else { tones.beside }
      box(
        pen,
        gray(tone),
        (F64(column) - 0.5) * tile_width,
        y,
        tile_width,
        min(tile_height, ground - y),
      )
    }
  }
}

// Darkens the wall by `inside` in a band through the ember, and by `outside` everywhere else. The
// band leans by `slant` radians, and has the soft edges that make a shadow believable.
fn cast_shade(pen: Pen, slant: F64, inside: F64, outside: F64) {
  (across, down) = (220.0 * slant.cos(), -220.0 * slant.sin())
  gradient = pen.create_linear_gradient(-across, -down, across, down)
  for (at, darkness) in [(0.0, outside), (0.2, inside), (0.8, inside), (1.0, outside)] {
    gradient.add_color_stop(at, "rgb(0 0 0 / {darkness})")
  }

  pen.fill_style = gradient
  pen.fill_rect(-half, top, 2.0 * half, ground - top)
}

fn balcony(pen: Pen, x: F64) {
  box(pen, "#343b48", x - 190.0, top - 14.0, 380.0, 16.0)
  line(pen, "#59637a", 4.0, "M{x - 184.0} {top - 76.0} h368")
  for rail in -8..=8 {
    line(pen, "#4a5366", 2.5, "M{x + 23.0 * F64(rail)} {top - 74.0} v60")
  }

  for side in [-1.0, 1.0] {
    shape(pen, "#262c37", "M{x + side * 140.0 - 9.0} {top} h18 v18 l-9 20 l-9 -20 z")
  }
}
