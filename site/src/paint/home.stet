// Her own house, where nobody has lit a lamp but the one by the door.
import browser
import random { Rng }
import ./brush { Pen, box, line, oval, shape }
import ./houses
import ./town { ground }

pub fn paint(pen: Pen, edit rng: Rng) {
  houses.neighbors(pen, edit rng, 380.0, 17, 0.5)
  houses.front(pen, edit rng, -380.0, 760.0, 24)
  for side in [-1.0, 1.0] {
    houses.sash_window(pen, side * 265.0, -150.0, false)
    houses.sash_window(pen, side * 265.0, 50.0, false)
  }

  outline = "M-88 {ground} V-40 a88 88 0 0 1 176 0 V{ground}"
  line(pen, "#7d8496", 22.0, outline)
  shape(pen, "#2f5a55", outline)
  line(pen, "#24463f", 2.5, "M-44 -114 V{ground} M0 -127 V{ground} M44 -114 V{ground}")
  oval(pen, "#c9c39a", 64.0, 120.0, 6.0, 6.0)
  box(pen, "#666d7d", -120.0, ground - 4.0, 240.0, 16.0)
  houses.lantern(pen, 152.0, -60.0)
  houses.potted_bush(pen, edit rng, 160.0)
  houses.reflection(pen, edit rng, 160.0, 120.0, 0.25)
}
