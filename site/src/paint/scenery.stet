// Paints a stretch of street from its background and its seed. It's never told the ember's level.
import browser
import random { Rng }
import ../rules/background { Background, Surround, Tone, surround }
import ../rules/shot { Scene }
import ./alley
import ./awning
import ./brush { Pen, box, gray }
import ./doorway
import ./home
import ./tiles
import ./town { eaves, ground, reach }

// `shift` moves the whole stretch to the right.
pub fn paint_at(pen: Pen, scene: Scene, shift: F64) {
  var rng = random.new(if scene is :street(_, seed) { seed } else { 0 })
  pen.save()
  pen.translate(shift, 0)
  town.sky(pen, edit rng)
  town.pavement(pen, edit rng)
  match scene {
    :street(background, seed) => buildings(pen, edit rng, background, surround(background, seed))
    :home => home.paint(pen, edit rng)
  }

  pen.restore()
}

fn buildings(pen: Pen, edit rng: Rng, background: Background, tones: Surround) {
  match background {
    :plain => plain_wall(pen, tones.behind)
    :alley => alley.paint(pen, edit rng, tones.behind)
    :doorway => doorway.paint(pen, edit rng, tones.behind)
    :dark_stripe | :pale_stripe => awning.paint(pen, edit rng, tones)
    :shadowed_tile => tiles.paint_shadowed(pen, edit rng, tones)
    :lamplit_tile => tiles.paint_lamplit(pen, edit rng, tones)
  }
}

fn plain_wall(pen: Pen, tone: Tone) {
  box(pen, gray(tone), -reach, eaves, 2.0 * reach, ground - eaves)
  box(pen, gray(tone - 22), -reach, eaves, 2.0 * reach, 14.0)
  box(pen, gray(tone - 16), -reach, ground - 16.0, 2.0 * reach, 16.0)
}
