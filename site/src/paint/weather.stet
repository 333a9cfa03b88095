// The rain, and the breath and smoke that show the ember being tended. None of it says how bright
// the ember is.
import browser
import random
import ./brush { Pen, line, oval }
import ./town { ground, reach }

const drop_count = 170
const splash_count = 26

// No rain falls this near to the ember, so what lies next to it holds still while it's judged.
const clearing = 100.0

pub fn rain(pen: Pen, seconds: F64) {
  var rng = random.new(1)
  pen.begin_path()
  for _ in 0..drop_count {
    speed = 520.0 + 300.0 * rng.float()
    y = (rng.float() * 800.0 + seconds * speed).floor_mod(800.0) - 500.0
    x = reach * (2.0 * rng.float() - 1.0) - 0.16 * y
    if x.hypot(y) < clearing or is_under_umbrella(x, y) { continue }
    pen.move_to(x + 0.16 * speed / 60.0, y - speed / 60.0)
    pen.line_to(x - 0.16 * speed / 60.0, y + speed / 60.0)
  }

  pen.stroke_style = "rgb(165 185 215 / 0.3)"
  pen.line_width = 1.3
  pen.stroke()
  splashes(pen, seconds)
}

fn is_under_umbrella(x: F64, y: F64) -> Bool { -320.0 < x < -170.0 and y > 50.0 }

fn splashes(pen: Pen, seconds: F64) {
  var rng = random.new(2)
  for _ in 0..splash_count {
    time = seconds * 1.4 + rng.float()
    age = time.floor_mod(1.0)

    // Each new ring lands somewhere else.
    x = reach * (2.0 * (rng.float() + 0.37 * time.floor()).floor_mod(1.0) - 1.0)
    ring = "rgb(175 195 225 / {0.22 * (1.0 - age)})"
    oval(pen, ring, x, ground + 10.0 + 38.0 * rng.float(), 14.0 * age, 3.0 * age)
  }
}

// In these two, `strength` is from 0 to 1.
pub fn breath(pen: Pen, seconds: F64, strength: F64) {
  for streak in 0..4 {
    along = (seconds * 2.2 + F64(streak) * 0.27).floor_mod(1.0)
    (x, y) = (-160.0 + 80.0 * along, 105.0 - 75.0 * along + 11.0 * F64(streak))
    line(pen, "rgb(160 185 205 / {strength * (1.0 - along)})", 2.5, "M{x} {y} q14 -6 26 -24")
  }
}

pub fn smoke(pen: Pen, seconds: F64, strength: F64) {
  for puff in 0..6 {
    along = (seconds * 0.9 + F64(puff) / 6.0).floor_mod(1.0)
    x = 10.0 + 26.0 * along + 7.0 * (along * 9.0).sin()
    size = 4.0 + 12.0 * along
    oval(
      pen,
      "rgb(140 146 156 / {0.5 * strength * (1.0 - along)})",
      x,
      -54.0 - 90.0 * along,
      size,
      size,
    )
  }
}
