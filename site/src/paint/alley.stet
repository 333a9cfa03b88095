// A dark alley between two unlit houses.
import browser
import random { Rng }
import ../rules/background { Tone }
import ./brush { Pen, box, cool, fade, line, oval, shape }
import ./houses
import ./town { eaves, ground }

pub fn paint(pen: Pen, edit rng: Rng, tone: Tone) {
  gap = 215.0 + 35.0 * rng.float()
  box(pen, cool(tone), -gap, eaves + 50.0, 2.0 * gap, ground - eaves - 49.0)
  fade(pen, "#161c2d", cool(tone), -gap, eaves - 5.0, 2.0 * gap, 56.0)
  for side in [-1.0, 1.0] { side_wall(pen, side * gap, side * 110.0, tone) }
  shape(pen, cool(tone + 9), "M{-gap} {ground + 1.0} L-110 170 H110 L{gap} {ground + 1.0} z")
  washing(pen, edit rng, gap, tone)
  cat(pen, 105.0 + 50.0 * rng.float(), tone)
  houses.neighbors(pen, edit rng, gap, 13, 0.0)
}

// It runs back from the street at `near` to the dark at `far`.
fn side_wall(pen: Pen, near: F64, far: F64, tone: Tone) {
  shape(pen, cool(tone + 5), "M{near} {eaves} L{far} -150 V170 L{near} {ground} z")
  for course in 1..9 {
    down = F64(course) / 9.0
    line(
      pen,
      cool(tone),
      2.0,
      "M{near} {eaves + (ground - eaves) * down} L{far} {-150.0 + 320.0 * down}",
    )
  }
}

fn washing(pen: Pen, edit rng: Rng, gap: F64, tone: Tone) {
  line(pen, cool(tone + 26), 1.5, "M{-gap} -195 Q0 -155 {gap} -195")
  for peg in -3..=3 {
    if rng.chance(0.25) { continue }
    x = 56.0 * F64(peg)
    y = -175.0 - 20.0 * (x / gap).powi(2)
    outline = if rng.chance(0.6) {
      "h26 l10 12 l-7 6 l-4 -4 v28 h-24 v-28 l-4 4 l-7 -6 z"
    } else {
      "h26 l3 48 h-12 l-4 -32 l-4 32 h-12 z"
    }

    shape(pen, cool(tone + 12 + rng.below(14)), "M{x - 13.0} {y} {outline}")
  }
}

// It sits on a bin.
fn cat(pen: Pen, x: F64, tone: Tone) {
  shape(pen, cool(tone + 20), "M{x - 27.0} 178 h54 l-5 64 h-44 z")
  box(pen, cool(tone + 28), x - 31.0, 172.0, 62.0, 7.0)
  line(pen, cool(tone + 11), 2.0, "M{x - 13.0} 188 v44 m13 0 v-44 m13 0 v44")
  fur = cool(tone + 15)
  shape(pen, fur, "M{x - 16.0} 172 q-4 -22 5 -32 l-3 -24 l9 7 h10 l9 -7 l-3 24 q12 12 7 32 z")
  line(pen, fur, 5.0, "M{x + 16.0} 169 q24 2 20 26")
  for eye in [-5.5, 5.5] { oval(pen, "#9db86a", x + eye, 131.0, 2.6, 1.8) }
}
