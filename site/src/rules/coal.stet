// The coal's pixels. They depend on its size and its level, and on nothing else.
import ./glow { Grain, Level, color, hottest_grain }

// The coal is upright, so that its long sides touch the stripes on either side of it.
const width_over_height = 0.7

// These are in a square from -1 to 1. The outline is convex, and goes clockwise.
const outline: List<(F64, F64)> = [
  (-0.12, -1.0), (0.55, -0.86), (0.96, -0.42), (1.0, 0.28), (0.84, 0.74), (0.2, 1.0),
  (-0.62, 0.9), (-1.0, 0.46), (-0.97, -0.3), (-0.66, -0.78),
]

const facet_centers: List<(F64, F64)> = [
  (-0.3, -0.66), (0.62, -0.7), (0.3, -0.36), (-0.86, -0.2), (-0.22, 0.02), (0.78, 0.0),
  (0.28, 0.26), (-0.7, 0.5), (-0.12, 0.56), (0.6, 0.72), (-0.2, 0.98),
]

// `grains` has the pixels of its box, row by row, with none for those outside the coal.
pub type Coal {
  pub readonly width: Size,
  pub readonly height: Size,
  pub readonly grains: List<Grain?>,
}

pub fn Coal.new(tall: F64) -> Coal {
  width: Size = (tall * width_over_height).round().to_int_clamped(1, 4096)
  height: Size = tall.round().to_int_clamped(1, 4096)
  grains = List.filled_by(width * height, at => {
    grain_at(centered(at % width, width), centered(at / width, height))
  })

  Coal { width, height, grains }
}

fn centered(pixel: Int, count: Int) -> F64 { (F64(pixel) + 0.5) / F64(count) * 2.0 - 1.0 }

// Red, green, blue and opacity for each pixel. A pixel is either wholly coal or wholly clear, so
// even the edge never blends with what's behind it.
pub fn Coal.pixels(self, level: Level) -> List<u8> {
  claim result.size == 4 * @grains.size
  claim every at, spot in @grains {
    match spot {
      some(grain) => {
        result[4 * at] == color(level, grain).red
          and result[4 * at + 1] == color(level, grain).green
          and result[4 * at + 2] == color(level, grain).blue
          and result[4 * at + 3] == 255
      }
      none => result[4 * at + 3] == 0
    }
  }

  var bytes = List.filled(4 * @grains.size, u8(0))
  for at, spot in @grains {
    grain = spot else continue
    shade = color(level, grain)
    bytes[4 * at] = shade.red
    bytes[4 * at + 1] = shade.green
    bytes[4 * at + 2] = shade.blue
    bytes[4 * at + 3] = 255
  }

  bytes
}

// The coal is hottest in its middle and along the cracks between its facets.
fn grain_at(x: F64, y: F64) -> Grain? {
  if not is_inside(x, y) { return none }
  (facet, to_crack) = nearest_facet(x + 0.04 * (y * 11.0).sin(), y + 0.03 * (x * 8.0).sin())
  core = max(1.0 - 0.75 * (x * x + y * y), 0.0)
  crack = (-to_crack * 11.0).exp()
  mottle = (19.0 * x + 3.0 * (13.0 * y).sin()).sin() * (27.0 * y + 3.0 * (11.0 * x).sin()).sin()
  crust = 5.0 + F64(facet * 5 % 13) + 23.0 * core + 3.5 * mottle
  heat = crust + crack * (12.0 + 26.0 * core)
  heat.to_int_clamped(0, hottest_grain)
}

fn is_inside(x: F64, y: F64) -> Bool {
  for index, (from_x, from_y) in outline {
    (to_x, to_y) = outline[(index + 1) % outline.size]
    if (to_x - from_x) * (y - from_y) < (to_y - from_y) * (x - from_x) { return false }
  }

  true
}

// Returns the facet that a point is in, and how much further it is to the next nearest.
fn nearest_facet(x: F64, y: F64) -> (Int, F64) {
  var facet = 0, nearest = 9.0, next_nearest = 9.0
  for index, (center_x, center_y) in facet_centers {
    distance = ((x - center_x) * width_over_height).hypot(y - center_y)
    next_nearest = min(next_nearest, max(distance, nearest))
    if distance < nearest { (facet, nearest) = (index, distance) }
  }

  (facet, next_nearest - nearest)
}

test "the coal fills most of its box, but not the corners" {
  coal = Coal(100.0)
  expect (coal.width, coal.height) == (70, 100)
  expect coal.grains[0] is none and coal.grains[50 * 70 + 35] is not none
  expect 5500 < coal.grains.count(spot => spot is not none) < 6300
}

test "a canvas with no room still has a coal" { expect Coal(0.0).pixels(50).size == 4 }
