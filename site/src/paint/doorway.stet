// A tall doorway with both its doors open, and a bright hall behind it.
import browser
import random { Rng }
import ../rules/background { Tone }
import ./brush { Pen, box, glow, line, oval, shape, warm }
import ./houses { lamplight }
import ./town { ground }

pub fn paint(pen: Pen, edit rng: Rng, tone: Tone) {
  half = 160.0 + 20.0 * rng.float()
  houses.neighbors(pen, edit rng, 350.0, 22, 0.7)
  houses.front(pen, edit rng, -350.0, 700.0, 36)
  glow(pen, lamplight, 0.75, 0.0, 40.0, 440.0)
  line(pen, warm(tone - 70), 26.0, arch(half))
  shape(pen, warm(tone), arch(half))
  hall(pen, half, tone)
  fanlight(pen, half, tone)
  hue = 150 + rng.below(110)
  for side in [-1.0, 1.0] {
    open_door(pen, side * half, side, hue)
    houses.lantern(pen, side * (half + 112.0), -80.0)
  }

  box(pen, warm(tone - 60), -half - 30.0, ground - 8.0, 2.0 * half + 60.0, 13.0)
  houses.reflection(pen, edit rng, 0.0, 2.2 * half, 0.55)
  houses.potted_bush(pen, edit rng, half + 115.0)
}

fn arch(half: F64) -> Text {
  "M{-half} {ground - 12.0} V-115 A{half} 70 0 0 1 {half} -115 V{ground - 12.0}"
}

// The hall is washed out by its own light, so nothing dark comes near the ember.
fn hall(pen: Pen, half: F64, tone: Tone) {
  box(pen, warm(tone - 16), -half, 185.0, 2.0 * half, 58.0)
  shape(pen, warm(tone - 32), "M-44 185 h88 l40 58 h-168 z")
  line(pen, warm(tone - 22), 3.0, "M{-half} 185 H{half}")
  line(pen, warm(tone - 34), 4.0, "M92 135 h50 m-44 0 v56 m38 0 v-56")
  oval(pen, warm(tone - 34), 117.0, 121.0, 9.0, 13.0)
  line(
    pen,
    warm(tone - 28),
    2.0,
    "M117 110 q-2 -16 -12 -24 m12 24 q0 -20 2 -32 m-2 32 q6 -14 14 -20",
  )
  line(pen, warm(tone - 22), 3.0, "M-142 -60 h40 v54 h-40 z")
}

fn fanlight(pen: Pen, half: F64, tone: Tone) {
  line(pen, warm(tone - 70), 7.0, "M{-half} -115 H{half}")
  for spoke in 1..6 {
    angle = F64(30 * spoke).to_radians()
    line(pen, warm(tone - 70), 3.0, "M0 -115 l{half * angle.cos()} {-70.0 * angle.sin()}")
  }

  shape(pen, warm(tone - 70), "M-30 -115 a30 18 0 0 1 60 0 z")
}

// It's hinged at `x`, and swings out toward `side`.
fn open_door(pen: Pen, x: F64, side: F64, hue: Int) {
  shape(pen, "hsl({hue} 26% 44%)", "M{x} -115 l{side * 58.0} -14 v384 l{side * -58.0} -14 z")
  for top in [-90.0, 80.0] {
    panel = "M{x + side * 13.0} {top} l{side * 32.0} -4 v140 l{side * -32.0} -4 z"
    shape(pen, "hsl({hue} 26% 36%)", panel)
  }

  oval(pen, "#e9e2bd", x + side * 50.0, 62.0, 3.5, 4.5)
}
