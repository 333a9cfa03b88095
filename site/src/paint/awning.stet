// A shop with a striped awning. One stripe is just as wide as the ember, and runs behind it.
import browser
import random { Rng }
import ../rules/background { Surround }
import ./brush { Pen, box, cool, fade, line, shape, warm }
import ./houses
import ./stamp { coal_width }
import ./town { ground }
import ./wares { Trade }

const stripes_each_side = 6
const half = 6.5 * coal_width
const top = -135.0
const hem = 100.0

pub fn paint(pen: Pen, edit rng: Rng, tones: Surround) {
  houses.neighbors(pen, edit rng, half + 30.0, 19, 0.5)
  houses.front(pen, edit rng, -half - 30.0, 2.0 * half + 60.0, 25)
  trade = Trade.all[rng.below(Trade.all.size)]
  shop_window(pen, edit rng, trade)
  signboard(pen, trade)
  for stripe in -stripes_each_side..=stripes_each_side {
    tone = if stripe % 2 == 0 { tones.behind } else { tones.beside }
    cloth(pen, F64(stripe) * coal_width, if tone > 128 { warm(tone) } else { cool(tone) })
  }

  fade(pen, "rgb(0 0 0 / 0.4)", "rgb(0 0 0 / 0)", -half, top, 2.0 * half, 40.0)
  box(pen, "rgb(90 90 90 / 0.35)", -half, hem - 8.0, 2.0 * half, 3.0)
  line(pen, "#0d1016", 7.0, "M{-half - 6.0} {top} H{half + 6.0}")
  houses.reflection(pen, edit rng, 0.0, 1.7 * half, 0.2)
}

fn cloth(pen: Pen, x: F64, color: Str) {
  outline = "V{hem} a{coal_width / 2.0} 22 0 0 0 {coal_width} 0 V{top} z"
  shape(pen, color, "M{x - coal_width / 2.0} {top} {outline}")
}

fn signboard(pen: Pen, trade: Trade) {
  box(pen, "#141a22", -230.0, top - 54.0, 460.0, 44.0)
  line(pen, "#77745c", 1.5, "M-224 {top - 49.0} h448 v34 h-448 z")
  pen.font = "24px Georgia, serif"
  pen.text_align = :center
  pen.text_baseline = :middle
  pen.fill_style = "#cfc9a4"
  pen.fill_text(trade.sign, 0, top - 30.0)
}

fn shop_window(pen: Pen, edit rng: Rng, trade: Trade) {
  box(pen, "#141a22", -half + 10.0, hem - 10.0, 2.0 * half - 20.0, ground - hem + 10.0)
  for pane in -2..=2 {
    left = 148.0 * F64(pane) - 68.0
    fade(pen, "#55553f", "#aaa57c", left, hem, 136.0, 116.0)
    for x in [left + 36.0, left + 100.0] {
      pen.save()
      pen.translate(x, hem + 116.0)
      wares.paint(pen, edit rng, trade)
      pen.restore()
    }
  }
}
