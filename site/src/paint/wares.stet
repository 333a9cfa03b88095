// What each shop has in its window. Nothing is orange or red, so none of it can stand in for the
// ember.
import browser
import random { Rng }
import ./brush { Pen, box, line, oval, shape }

pub table Trade | sign: Str {
  bakery        | "BAKERY"
  tea_shop      | "TEA & COFFEE"
  apothecary    | "APOTHECARY"
  cheesemonger  | "CHEESEMONGER"
  sweet_shop    | "SWEETS"
  grocer        | "GROCER"
}

const crust = "#5f4f36"
const crumb = "#cdbf94"
const wood = "#3b382e"

// One display, up to 60 wide, which stands on the shelf at (0, 0). Each trade has two sorts.
pub fn paint(pen: Pen, edit rng: Rng, trade: Trade) {
  color = "hsl({110 + rng.below(200)} 26% {26 + rng.below(14)}%)"
  match (trade, rng.chance(0.5)) {
    (:bakery, true) => loaves(pen)
    (:bakery, false) => baguettes(pen)
    (:tea_shop, true) => teapot(pen, color)
    (:tea_shop, false) => cup(pen, color)
    (:apothecary, true) => for x in [-15.0, 15.0] { bottle(pen, edit rng, color, x) }
    (:apothecary, false) => mortar(pen, color)
    (:cheesemonger, true) => cheese_wheels(pen)
    (:cheesemonger, false) => cheese_wedge(pen)
    (:sweet_shop, true) => lollipops(pen, color)
    (:sweet_shop, false) => wrapped_sweets(pen, color)
    (:grocer, true) => crate_of_fruit(pen, rng.chance(0.5))
    (:grocer, false) => leeks(pen)
  }
}

fn loaves(pen: Pen) {
  for (x, y, color) in [(3.0, -22.0, "#75633f"), (-2.0, 0.0, crust)] {
    shape(pen, color, "M{x - 26.0} {y} c-5 -34 57 -34 52 0 z")
    line(pen, crumb, 2.5, "M{x - 10.0} {y - 19.0} l-4 9 m16 -11 l-4 10 m16 -8 l-4 9")
  }
}

fn baguettes(pen: Pen) {
  for lean in [-1.0, 0.0, 1.0] {
    line(pen, crust, 11.0, "M{8.0 * lean} -10 L{20.0 * lean} -66")
    for y in [36.0, 48.0, 60.0] {
      line(pen, crumb, 2.0, "M{lean * (6.0 + 0.21 * y) - 3.0} {2.0 - y} l6 -5")
    }
  }

  shape(pen, wood, "M-23 -26 h46 l-5 26 h-36 z")
  line(pen, "#6b664f", 1.5, "M-20 -18 h40 m-38 9 h36")
}

fn teapot(pen: Pen, color: Str) {
  line(pen, color, 4.0, "M14 -30 c19 -6 19 22 0 20")
  line(pen, color, 6.0, "M-15 -13 q-10 -2 -12 -19")
  oval(pen, color, 0.0, -18.0, 19.0, 18.0)
  oval(pen, color, 0.0, -39.0, 4.0, 4.0)
  line(pen, crumb, 2.0, "M-11 -31 h22")
}

fn cup(pen: Pen, color: Str) {
  line(pen, color, 3.5, "M14 -24 c15 -2 13 15 -3 14")
  shape(pen, color, "M-18 -29 h36 q0 22 -12 25 h-12 q-12 -3 -12 -25 z")
  oval(pen, color, 0.0, -3.0, 25.0, 3.0)
  line(pen, "rgb(235 230 200 / 0.6)", 2.0, "M-6 -35 q-5 -6 0 -11 t0 -11 m12 22 q-5 -6 0 -11 t0 -11")
}

fn bottle(pen: Pen, edit rng: Rng, color: Str, x: F64) {
  height = 20.0 + 26.0 * rng.float()
  box(pen, color, x - 11.0, -height, 22.0, height)
  oval(pen, color, x, -height, 11.0, 7.0)
  box(pen, "#23262b", x - 5.0, -height - 11.0, 10.0, 5.0)
  box(pen, "rgb(235 230 200 / 0.5)", x - 7.0, -height * 0.6, 14.0, 8.0)
}

fn mortar(pen: Pen, color: Str) {
  line(pen, wood, 7.0, "M0 -24 l17 -24")
  shape(pen, color, "M-23 -31 h46 q0 20 -13 26 l4 5 h-28 l4 -5 q-13 -6 -13 -26 z")
  line(pen, crumb, 3.0, "M0 -24 v12 m-6 -6 h12")
}

fn cheese_wheels(pen: Pen) {
  for (half, y) in [(27.0, -7.0), (20.0, -27.0)] {
    oval(pen, "#77703a", 0.0, y, half, 7.0)
    box(pen, "#77703a", -half, y - 16.0, 2.0 * half, 16.0)
    oval(pen, "#cfc57e", 0.0, y - 16.0, half, 7.0)
  }

  shape(pen, "#e3dca4", "M0 -43 l12 5 v16 l-12 -5 l-8 6 v-16 z")
}

fn cheese_wedge(pen: Pen) {
  box(pen, wood, -29.0, -4.0, 58.0, 4.0)
  shape(pen, "#e3dca4", "M-26 -24 l36 -22 q12 3 16 12 z")
  shape(pen, "#cfc57e", "M-26 -4 v-20 l52 -10 v30 z")
  for (x, y, size) in [(-15.0, -14.0, 3.5), (2.0, -20.0, 4.5), (16.0, -12.0, 4.0)] {
    oval(pen, "#77703a", x, y, size, size)
  }
}

fn lollipops(pen: Pen, color: Str) {
  for (x, y) in [(-14.0, -40.0), (13.0, -56.0)] {
    line(pen, "#e3dcc0", 2.5, "M{x / 3.0} -6 L{x} {y}")
    oval(pen, color, x, y, 14.0, 14.0)
    line(
      pen,
      "#e3dcc0",
      2.0,
      "M{x} {y} a2.5 2.5 0 0 1 5 0 a5.5 5.5 0 0 1 -11 0 a8.5 8.5 0 0 1 17 0",
    )
  }

  box(pen, wood, -12.0, -9.0, 24.0, 9.0)
}

fn wrapped_sweets(pen: Pen, color: Str) {
  for (x, y) in [(-6.0, -8.0), (6.0, -24.0), (-3.0, -40.0)] {
    shape(pen, color, "M{x - 21.0} {y - 8.0} l42 16 v-16 l-42 16 z")
    oval(pen, color, x, y, 12.0, 8.0)
    line(pen, "#e3dcc0", 2.0, "M{x - 2.0} {y - 6.0} l-4 12 m12 -12 l-4 12")
  }
}

fn crate_of_fruit(pen: Pen, are_plums: Bool) {
  for (x, y) in [
    (0.0, -48.0), (-9.0, -36.0), (9.0, -36.0), (-18.0, -24.0), (0.0, -24.0), (18.0, -24.0),
  ] {
    oval(pen, if are_plums { "#4b3659" } else { "#4f7336" }, x, y, 8.5, 8.0)
    line(pen, "#22301c", 1.5, "M{x} {y - 5.0} l2 -5")
  }

  crate(pen)
}

fn leeks(pen: Pen) {
  for x in [-17.0, 0.0, 17.0] {
    line(pen, "#2f5634", 4.5, "M{x} -40 l-7 -22 m7 22 v-26 m0 26 l7 -21")
    line(pen, "#d5dab8", 8.0, "M{x} -10 v-29")
  }

  crate(pen)
}

fn crate(pen: Pen) {
  box(pen, wood, -28.0, -20.0, 56.0, 20.0)
  line(pen, "#6b664f", 1.5, "M-26 -13 h52 m-52 7 h52")
}
