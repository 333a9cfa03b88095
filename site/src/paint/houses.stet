// House fronts, and the things that are fixed to them.
import browser
import random { Rng }
import ./brush { Pen, box, fade, glow, line, oval, shape }
import ./town { eaves, ground, reach }

pub const lamplight = "255 240 200"

// Plum, slate, teal, moss and indigo. There's no orange in the town to compare the ember with.
const wall_hues: List<Int> = [310, 220, 190, 150, 250]

// The houses to each side of a stop. They stand back `gap` from the ember. `lightness` is a
// percentage, and `lit` is the chance that a window has a light on.
pub fn neighbors(pen: Pen, edit rng: Rng, gap: F64, lightness: Int, lit: F64) {
  for side in [-1.0, 1.0] {
    width = reach - gap
    front(pen, edit rng, if side < 0.0 { -reach } else { gap }, width, lightness)
    columns = (width / 170.0).to_int_clamped(1, 3)
    for column in 0..columns {
      x = side * (gap + width * (F64(column) + 0.5) / F64(columns))
      sash_window(pen, x, -150.0, rng.chance(lit))
      sash_window(pen, x, 50.0, rng.chance(lit))
    }

    drainpipe(pen, side * (gap + 16.0))
  }
}

// A brick front with its roof.
pub fn front(pen: Pen, edit rng: Rng, left: F64, width: F64, lightness: Int) {
  hue = wall_hues[rng.below(wall_hues.size)]
  top = eaves - 22.0 * rng.float()
  chimney = left + 40.0 + (width - 120.0) * rng.float()
  box(pen, "#0f131d", chimney, top - 58.0, 34.0, 30.0)
  box(pen, "#0f131d", chimney - 4.0, top - 62.0, 42.0, 7.0)
  shape(pen, "#0f131d", "M{left} {top} l24 -34 h{width - 48.0} l24 34 z")
  fade(
    pen,
    "hsl({hue} 17% {lightness - 3}%)",
    "hsl({hue} 15% {lightness + 2}%)",
    left,
    top,
    width,
    ground - top,
  )
  for _ in 0..(width / 7.0).to_int_clamped(0, 200) {
    tint = if rng.chance(0.5) { "rgb(255 255 255 / 0.035)" } else { "rgb(0 0 0 / 0.11)" }
    box(
      pen,
      tint,
      left + (width - 28.0) * rng.float(),
      eaves + 14.0 * F64(1 + rng.below(29)),
      28.0,
      11.0,
    )
  }

  box(pen, "hsl({hue} 12% {lightness + 7}%)", left, top, width, 8.0)
  box(pen, "rgb(0 0 0 / 0.3)", left, top + 8.0, width, 6.0)
  box(pen, "rgb(0 0 0 / 0.25)", left, ground - 30.0, width, 30.0)
}

// `x` is the window's middle.
pub fn sash_window(pen: Pen, x: F64, top: F64, is_lit: Bool) {
  if is_lit { glow(pen, lamplight, 0.16, x, top + 55.0, 110.0) }
  box(pen, "#0c0e14", x - 39.0, top - 4.0, 78.0, 118.0)
  if is_lit {
    fade(pen, "#bdb489", "#e6ddb0", x - 34.0, top, 68.0, 110.0)
    shape(
      pen,
      "rgb(70 80 70 / 0.4)",
      "M{x - 34.0} {top} h26 q-4 56 -26 76 z m68 0 h-26 q4 56 26 76 z",
    )
  } else {
    fade(pen, "#1c2434", "#10141d", x - 34.0, top, 68.0, 110.0)
    shape(pen, "rgb(160 185 225 / 0.06)", "M{x - 34.0} {top + 70.0} l68 -62 v26 l-68 62 z")
  }

  line(pen, "#0c0e14", 4.0, "M{x} {top} v110 m-34 -58 h68")
  box(pen, "rgb(190 200 220 / 0.2)", x - 45.0, top + 114.0, 90.0, 7.0)
}

fn drainpipe(pen: Pen, x: F64) {
  line(pen, "#0d1016", 8.0, "M{x} {eaves + 6.0} V{ground - 8.0}")
  line(pen, "#0d1016", 4.0, "M{x - 6.0} -120 h12 m-12 140 h12 m-12 140 h12")
}

// A lantern that hangs from a bracket above it.
pub fn lantern(pen: Pen, x: F64, y: F64) {
  glow(pen, lamplight, 0.55, x, y, 95.0)
  shape(pen, "#fffbe6", "M{x - 14.0} {y - 16.0} h28 l-5 34 h-18 z")
  line(pen, "#101218", 2.5, "M{x - 14.0} {y - 16.0} h28 l-5 34 h-18 z m14 -10 v-14 m-12 0 h24")
  shape(pen, "#101218", "M{x - 19.0} {y - 15.0} l19 -14 l19 14 z")
}

pub fn potted_bush(pen: Pen, edit rng: Rng, x: F64) {
  for _ in 0..16 {
    leaf = "hsl(150 24% {13 + rng.below(13)}%)"
    oval(pen, leaf, x + 44.0 * (rng.float() - 0.5), ground - 52.0 - 62.0 * rng.float(), 14.0, 12.0)
  }

  shape(pen, "#39414f", "M{x - 24.0} {ground - 40.0} h48 l-7 46 h-34 z")
  box(pen, "#4a5464", x - 27.0, ground - 43.0, 54.0, 9.0)
}

// Light from a door or a window, lying on the wet pavement.
pub fn reflection(pen: Pen, edit rng: Rng, x: F64, width: F64, strength: F64) {
  for row in 0..11 {
    across = width / 2.0 * (0.7 + 0.45 * rng.float())
    shine = "rgb({lamplight} / {strength * (1.0 - F64(row) / 12.0)})"
    oval(pen, shine, x + 30.0 * (rng.float() - 0.5), ground + 9.0 + 6.0 * F64(row), across, 2.4)
  }
}
