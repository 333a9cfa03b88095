// A shop with a striped awning. One stripe is just as wide as the ember, and runs behind it.
import browser
import random { Rng }
import ../rules/background { Surround }
import ./brush { Pen, box, cool, fade, line, oval, shape, warm }
import ./houses
import ./stamp { coal_width }
import ./town { ground }

const stripes_each_side = 6
const half = 6.5 * coal_width
const top = -135.0
const hem = 100.0

const trades: List<Text> = [
  "BAKERY", "TEA & COFFEE", "APOTHECARY", "CHEESEMONGER", "SWEETS", "GROCER",
]

pub fn paint(pen: Pen, edit rng: Rng, tones: Surround) {
  houses.neighbors(pen, edit rng, half + 30.0, 19, 0.5)
  houses.front(pen, edit rng, -half - 30.0, 2.0 * half + 60.0, 25)
  shop_window(pen, edit rng)
  signboard(pen, trades[rng.below(trades.size)])
  for stripe in -stripes_each_side..=stripes_each_side {
    tone = if stripe % 2 == 0 { tones.behind } else { tones.beside }
    cloth(pen, F64(stripe) * coal_width, if tone > 128 { warm(tone) } else { cool(tone) })
  }

  fade(pen, "rgb(0 0 0 / 0.4)", "rgb(0 0 0 / 0)", -half, top, 2.0 * half, 40.0)
  box(pen, "rgb(90 90 90 / 0.35)", -half, hem - 8.0, 2.0 * half, 3.0)
  line(pen, "#0d1016", 7.0, "M{-half - 6.0} {top} H{half + 6.0}")
  houses.reflection(pen, edit rng, 0.0, 1.7 * half, 0.2)
}

fn cloth(pen: Pen, x: F64, color: Str) {
  outline = "V{hem} a{coal_width / 2.0} 22 0 0 0 {coal_width} 0 V{top} z"
  shape(pen, color, "M{x - coal_width / 2.0} {top} {outline}")
}

fn signboard(pen: Pen, trade: Str) {
  box(pen, "#141a22", -230.0, top - 54.0, 460.0, 44.0)
  line(pen, "#77745c", 1.5, "M-224 {top - 49.0} h448 v34 h-448 z")
  pen.font = "24px Georgia, serif"
  pen.text_align = :center
  pen.text_baseline = :middle
  pen.fill_style = "#cfc9a4"
  pen.fill_text(trade, 0, top - 30.0)
}

fn shop_window(pen: Pen, edit rng: Rng) {
  box(pen, "#141a22", -half + 10.0, hem - 10.0, 2.0 * half - 20.0, ground - hem + 10.0)
  for pane in -2..=2 {
    left = 148.0 * F64(pane) - 68.0
    fade(pen, "#55553f", "#aaa57c", left, hem, 136.0, 116.0)
    for place in 0..4 {
      jar(pen, edit rng, left + 21.0 + 31.0 * F64(place), hem + 116.0)
    }
  }
}

fn jar(pen: Pen, edit rng: Rng, x: F64, shelf: F64) {
  color = "hsl({110 + rng.below(200)} 22% {26 + rng.below(14)}%)"
  height = 20.0 + 26.0 * rng.float()
  box(pen, color, x - 11.0, shelf - height, 22.0, height)
  oval(pen, color, x, shelf - height, 11.0, 7.0)
  box(pen, "#23262b", x - 5.0, shelf - height - 11.0, 10.0, 5.0)
  box(pen, "rgb(235 230 200 / 0.5)", x - 7.0, shelf - height * 0.6, 14.0, 8.0)
}
