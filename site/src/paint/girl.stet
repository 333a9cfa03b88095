// The girl, who carries the ember ahead of her on a long switch, like a lantern.
import browser
import math { tau }
import ./brush { Pen, line, oval, shape }

const coat = "#3f8f94"
const coat_in_shadow = "#2d6c73"
const skin = "#d9b9a3"
const hair = "#2a2028"

// `stride` counts her paces, and she stands still at a whole number. `lean` is from 0 to 1, and is
// how far she has tipped her umbrella toward the ember.
pub fn paint(pen: Pen, stride: F64, lean: F64) {
  swing = (stride * tau / 2.0).sin()
  bob = -4.0 * swing.abs()
  switch(pen, bob)
  pen.save()
  pen.translate(-200, 284)
  oval(pen, "rgb(0 0 0 / 0.35)", 0.0, 2.0, 52.0, 6.0)
  leg(pen, -9.0, -swing)
  leg(pen, 9.0, swing)
  pen.translate(0, bob)
  umbrella(pen, lean)
  body(pen, swing)
  head(pen)
  pen.restore()
}

fn switch(pen: Pen, bob: F64) {
  line(pen, "#747b86", 1.5, "M0 -98 V-40")
  line(pen, "#70655a", 4.0, "M-162 {212.0 + bob} Q-128 -135 4 -97")
}

fn leg(pen: Pen, hip: F64, swing: F64) {
  foot = hip + 22.0 * swing
  line(pen, "#55607a", 9.0, "M{hip} -52 L{foot} -20")
  shape(pen, "#8fa7b8", "M{foot - 7.0} -26 h14 v15 q12 1 12 11 h-26 z")
}

fn body(pen: Pen, swing: F64) {
  shape(pen, coat, "M-13 -128 h28 Q30 -90 37 -46 Q0 -36 -41 -46 Q-30 -92 -13 -128 z")
  shape(pen, coat_in_shadow, "M-13 -128 Q-16 -80 -18 -42 L-41 -46 Q-30 -92 -13 -128 z")
  line(pen, coat_in_shadow, 12.0, "M4 -114 Q16 -88 34 -88")
  oval(pen, skin, 40.0, -88.0, 6.5, 6.5)
  line(pen, "#c9cfd6", 9.0, "M-11 -128 Q2 -122 15 -128")
  line(pen, "#c9cfd6", 7.0, "M-11 -127 q-16 4 -26 {16.0 - 7.0 * swing.abs()}")
}

// She's looking up at the ember.
fn head(pen: Pen) {
  oval(pen, hair, -3.0, -151.0, 23.0, 22.0)
  oval(pen, hair, -26.0, -142.0, 9.0, 11.0)
  oval(pen, skin, 6.0, -148.0, 17.0, 17.0)
  oval(pen, skin, 22.0, -151.0, 3.5, 3.0)
  shape(pen, hair, "M-16 -140 Q-20 -176 20 -166 Q8 -162 2 -156 Q-4 -146 -6 -134 z")
  oval(pen, hair, 14.0, -154.0, 2.0, 2.4)
  oval(pen, "#cf9a96", 9.0, -144.0, 4.0, 3.0)
}

fn umbrella(pen: Pen, lean: F64) {
  pen.save()
  pen.translate(0, -104)
  pen.rotate(-0.26 + 0.5 * lean)
  line(pen, "#79808d", 3.0, "M-8 10 V-146")
  scallops = "q-19 -13 -38 0 ".repeat(4)
  shape(pen, "#4f5f96", "M-84 -84 C-76 -152 60 -152 68 -84 {scallops} z")
  shape(
    pen,
    "#6677b3",
    "M-46 -84 Q-42 -122 -8 -135 Q26 -122 30 -84 q-19 -13 -38 0 q-19 -13 -38 0 z",
  )
  line(pen, "#4f5f96", 1.5, "M-8 -134 V-85")
  pen.restore()
}
