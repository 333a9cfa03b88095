import random
import ./evidence { Verdict, gather }
import ./samples { walk_of }

const calm = Luck { gust: 10, seed: 0, tie_break: 0 }

// Plays a whole walk as someone whose eye is off by `error` at each background.
fn play(earlier: List<Walk>, luck: Luck, error: fn(Background, Int) -> Int) -> Walk {
  var outing = Outing(50)
  outing.move_on(earlier, luck)
  while outing.place is :stop(here) {
    wanted = 50 + error(here.background, outing.walk.stops.size)
    if here.level == wanted {
      outing.move_on(earlier, luck)
    } else {
      outing.tend(if here.level < wanted { :fan } else { :shade })
    }
  }

  outing.walk
}

test "the ember can't be changed while it's studied, and is disturbed at the first stop" {
  var outing = Outing(44)
  outing.tend(:fan)
  expect outing.level() == 44
  outing.move_on([], Luck { ..calm, gust: -9 })
  outing.tend(:fan)
  expect outing.place == :stop(Stop { background: :plain, seed: 0, level: 36 })
}

test "a first walk tries every kind before it repeats one" (tie_break: u16) {
  walk = play([], Luck { ..calm, tie_break }, (_, _) => 0)
  scenery = walk.stops.map(it => it.background).filter(it => it != :plain)
  expect scenery.size == 8 and Set.of(scenery[..6]).size == 6
}

test "any kind that ties can come next, and no other" {
  firsts = List.filled_by(6, tie_break => {
    play([], Luck { ..calm, tie_break }, (_, _) => 0).stops[1].background
  })

  expect firsts == kinds
  steady = walk_of(50, [50, 42, 58, 45, 55, 50, 47, 53, 42, 58, 50])
  later = List.filled_by(8, tie_break => {
    play([steady], Luck { ..calm, tie_break }, (_, _) => 0).stops[1].background
  })

  expect later == kinds[2..] + kinds[2..]
}

test "a later walk goes first to the kind that she was erratic about" {
  erratic = walk_of(50, [50, 42, 58, 45, 55, 50, 47, 53, 42, 40, 50])
  expect play([erratic], calm, (_, _) => 0).stops[1].background == :doorway
}

table push(background: Background) -> Int {
  :alley       => -9
  :doorway     => 12
  :dark_stripe => -6
  else         => 0
}

test "a player's true effects are found, though her memory fades by a level at each stop" {
  var walks = List<Walk>()
  for _ in 0..3 {
    walk = play(walks, calm, (background, index) => push(background) - index)
    walks.push(walk)
  }

  expect kinds.map(kind => gather(walks, kind).estimate()?.mean)
    == [-9.0, 12.0, -6.0, 0.0, 0.0, 0.0]
  verdicts: List<Verdict> = [
    :looks_brighter, :looks_dimmer, :looks_brighter, :unclear, :unclear, :unclear,
  ]
  expect kinds.map(kind => gather(walks, kind).verdict()) == verdicts
}

fn is_told_she_is_fooled(walks: [Walk]) -> Bool {
  kinds.any(kind => gather(walks, kind).verdict() is :looks_brighter | :looks_dimmer)
}

// The walks of 1,000 players whose matches scatter normally by 5 levels, at the plain walls too.
// Each kind of scenery pushes them `strength` levels its usual way.
fn simulate_players(walk_count: Size, strength: Int) -> List<List<Walk>> {
  List.filled_by(1000, player => {
    var rng = random.stream(1, player), walks = List<Walk>()
    for _ in 0..walk_count {
      scatter =
        List.filled_by(11, _ => (5.0 * rng.normal()).round().to_int() else panic("it's small"))
      luck = Luck { ..calm, tie_break: rng.below(1_000_000) }
      walk = play(walks, luck, (background, index) => match background.seems {
        :brighter => scatter[index] - strength
        :unchanged => scatter[index]
        :dimmer => scatter[index] + strength
      })

      walks.push(walk)
    }

    walks
  })
}

test "fewer than 1 in 10 players whom no scenery affects are told that it does" {
  set_time_limit(120s)
  players = simulate_players(10, 0)
  expect players.count(walks => is_told_she_is_fooled(walks[..3])) < 100
  expect players.count(walks => is_told_she_is_fooled(walks)) < 100
}

test "more than 9 in 10 players whom scenery pushes 12 levels are told so after three walks" {
  set_time_limit(120s)
  expect simulate_players(3, 12).count(walks => is_told_she_is_fooled(walks)) > 900
}
