// What every stretch of the street has. The ember is at (0, 0), and y grows downward.
import browser
import random { Rng }
import ./brush { Pen, box, fade, oval }

// A stretch reaches this far to each side of the ember.
pub const reach = 700.0
pub const eaves = -205.0
pub const ground = 250.0

pub fn sky(pen: Pen, edit rng: Rng) {
  box(pen, "#0d1220", -reach, -900.0, 2.0 * reach, 600.0)
  fade(pen, "#0d1220", "#28324b", -reach, -320.0, 2.0 * reach, 150.0)
  var x = -reach
  while x < reach {
    width = min(60.0 + 70.0 * rng.float(), reach - x)
    top = eaves - 12.0 - 34.0 * rng.float()
    box(pen, "#161c2d", x, top, width + 1.0, 90.0)
    box(pen, "#161c2d", x + width * 0.3, top - 14.0, 11.0, 15.0)
    if rng.chance(0.35) { box(pen, "#6f6a55", x + width * 0.6, top + 8.0, 5.0, 7.0) }
    x += width
  }
}

pub fn pavement(pen: Pen, edit rng: Rng) {
  fade(pen, "#262b36", "#12151c", -reach, ground, 2.0 * reach, 70.0)
  box(pen, "#12151c", -reach, ground + 69.0, 2.0 * reach, 600.0)
  box(pen, "#0e1015", -reach, ground, 2.0 * reach, 3.0)
  for _ in 0..90 {
    x = (reach - 20.0) * (2.0 * rng.float() - 1.0)
    near = rng.float()
    oval(
      pen,
      "rgb(150 170 205 / 0.07)",
      x,
      ground + 9.0 + 50.0 * near,
      9.0 + 11.0 * near,
      1.5 + 2.0 * near,
    )
  }
}
