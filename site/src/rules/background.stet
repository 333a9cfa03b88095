// The backgrounds that the ember is seen against, and how each is made to push the eye.
import json { Json }

// `seems` is how most people see the ember there. Each kind of scenery has an opposite.
pub type Seeming = brighter | unchanged | dimmer

pub table Background | label: Str           | short_label: Str | seems: Seeming {
  plain              | "Plain wall"         | "Plain"          | :unchanged
  alley              | "Dark alley"         | "Alley"          | :brighter
  doorway            | "Lit doorway"        | "Doorway"        | :dimmer
  dark_stripe        | "Dark awning stripe" | "Dark stripe"    | :brighter
  pale_stripe        | "Pale awning stripe" | "Pale stripe"    | :dimmer
  shadowed_tile      | "Shadowed tile"      | "Shadow"         | :brighter
  lamplit_tile       | "Lamplit tile"       | "Lamplight"      | :dimmer
}

pub Background is Json

// Every background but the plain wall, which is what they're measured against.
pub const kinds: List<Background> = [
  :alley, :doorway, :dark_stripe, :pale_stripe, :shadowed_tile, :lamplit_tile,
]

claim every background: Background { kinds.has(background) == (background != :plain) }
claim kinds.count(kind => kind.seems == :brighter) == 3
claim kinds.count(kind => kind.seems == :dimmer) == 3

// What a stop's scenery is generated from.
pub const seed_count = 1_000_000
pub type Seed = Int where 0 <= it < seed_count

// A lightness, from black at 0 to white at 255.
pub type Tone = Int where 0 <= it <= 255

// The gray of the wall where the coal is borrowed, of every plain stop, and of the strip at the
// door.
pub const wall_tone = 76

// `behind` is the tone of the patch that the ember hangs over, and `beside` is that of the next
// patches to its left and right.
pub data Surround { behind: Tone, beside: Tone }

pub fn surround(background: Background, seed: Seed) -> Surround {
  claim if background == :plain { result.behind == wall_tone and result.beside == wall_tone }

  // What the ember hangs over never pushes the wrong way, and one tone is far from the wall's.
  // Which way the tones beside it push is only tested.
  claim if background.seems == :brighter { result.behind <= wall_tone }
  claim if background.seems == :dimmer { result.behind >= wall_tone }
  claim if background != :plain {
    max((result.behind - wall_tone).abs(), (result.beside - wall_tone).abs()) >= 40
  }

  // The tones vary only a little, so that the stops of one kind measure the same thing.
  dark = 6 + seed % 12
  pale = 232 + seed / 12 % 16
  match background {
    :plain => Surround { behind: wall_tone, beside: wall_tone }
    :alley => Surround { behind: dark, beside: dark }
    :doorway => Surround { behind: pale, beside: pale }
    // This is White's illusion, in which a patch takes after the stripes on either side of it.
    :dark_stripe => Surround { behind: dark, beside: pale }
    :pale_stripe => Surround { behind: pale, beside: dark }
    // This is Adelson's checker shadow. The ember's own tile is just the gray of the plain wall,
    // but it reads as a pale tile in shadow, or as a dark one under a lamp.
    :shadowed_tile => Surround { behind: wall_tone, beside: dark + 14 }
    :lamplit_tile => Surround { behind: wall_tone, beside: pale - 24 }
  }
}

expect surround(:alley, 0) == Surround { behind: 6, beside: 6 }
expect surround(:pale_stripe, 29) == Surround { behind: 234, beside: 11 }
