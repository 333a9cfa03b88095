// What the street's picture shows at each moment: which scenery, and the ember at what level.
import math { pi }
import ./background { Background, Seed }
import ./glow { Level, brightest }
import ./outing { Luck, Outing }
import ./walk { Stop }

pub type Scene = street(Background, Seed) | home

// She's `progress` of the way, from 0 to 1, between two scenes. If there's no `from`, the scene
// fades in instead.
pub data Shot { from: Scene?, to: Scene, progress: F64, level: Level, is_backward: Bool = false }

pub const lenders_wall = Scene.street(:plain, 0)

pub fn scene_of(stop: Stop) -> Scene { :street(stop.background, stop.seed) }

pub fn on_outing(outing: Outing, progress: F64) -> Shot {
  claim if progress >= 1.0 or outing.place is not :stop(_) { result.level == outing.level() }
  claim if outing.place is :stop(here) { result.to == :street(here.background, here.seed) }
  claim if outing.place is :lender { result.to is :street(:plain, _) }
  claim if outing.way_back is :taken(_, turned_at) {
    result.from == Scene.street(turned_at.background, turned_at.seed)
  }

  is_backward = outing.way_back is :taken(_, _)
  last = if outing.way_back is :taken(_, turned_at) { turned_at } else { outing.walk.stops.last() }
  from = last.map(stop => scene_of(stop)) else lenders_wall
  match outing.place {
    :lender => Shot { from: none, to: lenders_wall, progress, level: outing.level() }
    :stop(here) => {
      level = guttering(last?.level else outing.walk.target, here.level, progress)
      Shot { from, to: scene_of(here), progress, level, is_backward }
    }
    :door => Shot { from, to: :home, progress, level: outing.level() }
  }
}

// Between stops the ember flares and sinks, so she can't just watch how far it has moved.
fn guttering(from: Level, to: Level, progress: F64) -> Level {
  if progress >= 1.0 { return to }
  flare = 24.0 * (pi * progress).sin() * (4.0 * pi * progress).sin()
  (F64(from) + F64(to - from) * progress + flare).round().to_int_clamped(0, brightest)
}

const stroll: List<Background> = [
  :doorway, :alley, :pale_stripe, :shadowed_tile, :lamplit_tile, :dark_stripe,
]

const seconds_at_each = 3.0
const seconds_between = 1.8

const stroll_level = 50

// The first screen carries one coal past every kind of scenery, and says that it never changes.
pub fn on_stroll(seconds: F64) -> Shot {
  claim result.level == stroll_level

  period = seconds_at_each + seconds_between
  leg = (seconds / period).to_int_clamped(0, 1_000_000_000)
  progress = max(seconds.floor_mod(period) - seconds_at_each, 0.0) / seconds_between
  Shot { from: stroll_scene(leg), to: stroll_scene(leg + 1), progress, level: stroll_level }
}

fn stroll_scene(leg: Int) -> Scene { :street(stroll[leg % stroll.size], 7 + leg % 600) }

test "the ember leaves at the level she chose, and is both above and below it on the way" {
  levels = List.filled_by(101, step => guttering(50, 60, F64(step) / 100.0))
  expect levels[0] == 50 and levels[100] == 60
  expect levels.any(level => level < 40) and levels.any(level => level > 70)
}

test "the way back to stop 1 begins at stop 2, and gives no second look at the borrowed glow" {
  var outing = Outing(50)
  outing.move_on([], Luck { gust: 10, seed: 1, tie_break: 0 })
  outing.move_on([], Luck { gust: 20, seed: 2, tie_break: 0 })
  outing.tend(:fan)
  outing.go_back()
  back = Shot {
    from: Scene.street(:alley, 2),
    to: :street(:plain, 1),
    progress: 0.0,
    level: 71,
    is_backward: true,
  }

  expect on_outing(outing, 0.0) == back
  expect on_outing(outing, 1.0) == Shot { ..back, progress: 1.0, level: 60 }
}

test "each leg of the stroll begins where the last one ended" {
  expect on_stroll(1.0).progress == 0.0
  expect on_stroll(4.79).progress > 0.99
  expect on_stroll(4.81).from == on_stroll(4.79).to
}
