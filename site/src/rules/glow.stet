// The ember's brightness, and the colors that show it.

pub const brightest = 100

pub type Level = Int where 0 <= it <= brightest

// How much hotter one spot of the coal is than its crust. The cracks are the hottest.
pub const hottest_grain = 70
pub type Grain = Int where 0 <= it <= hottest_grain

pub data Color { red: u8, green: u8, blue: u8 }

pub type Tending = fan | shade

// Fanning adds one level and shading takes one away, until there's no further to go.
pub fn tended(level: Level, tending: Tending) -> Level {
  claim if tending == :fan and level < brightest { result == level + 1 }
  claim if tending == :shade and level > 0 { result == level - 1 }
  claim (result == level) == is_at_limit(level, tending)

  match tending {
    :fan => min(level + 1, brightest)
    :shade => max(level - 1, 0)
  }
}

pub fn is_at_limit(level: Level, tending: Tending) -> Bool {
  level == if tending == :fan { brightest } else { 0 }
}

// The color of one spot of the coal. It's told nothing about the scenery, and it has no opacity
// through which any could show.
pub fn color(level: Level, grain: Grain) -> Color {
  heat: Int = level + grain
  Color {
    red: u8(min(48 + 2 * heat, 255)),
    green: u8(12 + heat / 3 + heat * heat / 165),
    blue: u8(8 + heat * heat / 290),
  }
}

// No two levels look alike, and fanning never darkens any spot of the coal.
pub proof fn a_higher_level_is_brighter(lower: Level, higher: Level, grain: Grain) {
  require lower < higher

  spec dim = color(lower, grain)
  spec bright = color(higher, grain)
  claim dim.red <= bright.red and dim.green <= bright.green and dim.blue <= bright.blue
  claim dim != bright
}

expect tended(50, :fan) == 51 and tended(50, :shade) == 49
expect tended(100, :fan) == 100 and tended(0, :shade) == 0
expect color(0, 0) == Color { red: 48, green: 12, blue: 8 }
expect color(100, 70) == Color { red: 255, green: 243, blue: 107 }
