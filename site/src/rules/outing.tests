import random
import ./evidence { Verdict, gather }
import ./samples { walk_of }
import ./summary { summarize }

const calm = Luck { gust: 10, seed: 0, tie_break: 0 }

// Plays a whole walk as someone whose eye is off by `error` at each background.
fn play(earlier: List<Walk>, luck: Luck, error: fn(Background, Int) -> Int) -> Walk {
  var outing = Outing(50)
  outing.move_on(earlier, luck)
  while outing.place is :stop(here) {
    wanted = 50 + error(here.background, outing.walk.stops.size)
    if here.level == wanted {
      outing.move_on(earlier, luck)
    } else {
      outing.tend(if here.level < wanted { :fan } else { :shade })
    }
  }

  outing.walk
}

test "the ember can't be changed while it's studied, and is disturbed at the first stop" {
  var outing = Outing(44)
  outing.tend(:fan)
  expect outing.level() == 44
  outing.move_on([], Luck { ..calm, gust: -9 })
  outing.tend(:fan)
  expect outing.place == :stop(Stop { background: :plain, seed: 0, level: 36 })
}

test "a first walk tries every kind before it repeats one" (tie_break: u16) {
  walk = play([], Luck { ..calm, tie_break }, (_, _) => 0)
  scenery = walk.stops.map(it => it.background).filter(it => it != :plain)
  expect scenery.size == 8 and Set.of(scenery[..6]).size == 6
}

test "any kind that ties can come next, and no other" {
  firsts = List.filled_by(6, tie_break => {
    play([], Luck { ..calm, tie_break }, (_, _) => 0).stops[1].background
  })

  expect firsts == kinds
  steady = walk_of(50, [50, 42, 58, 45, 55, 50, 47, 53, 42, 58, 50])
  later = List.filled_by(8, tie_break => {
    play([steady], Luck { ..calm, tie_break }, (_, _) => 0).stops[1].background
  })

  expect later == kinds[2..] + kinds[2..]
}

test "a later walk goes first to the kind that she was erratic about" {
  erratic = walk_of(50, [50, 42, 58, 45, 55, 50, 47, 53, 42, 40, 50])
  expect play([erratic], calm, (_, _) => 0).stops[1].background == :doorway
}

table push(background: Background) -> Int {
  :alley       => -9
  :doorway     => 12
  :dark_stripe => -6
  else         => 0
}

test "a player's true pushes are found, though her memory fades by a level at each stop" {
  var walks = List<Walk>()
  for _ in 0..3 {
    walk = play(walks, calm, (background, index) => push(background) - index)
    walks.push(walk)
  }

  expect kinds.map(kind => gather(walks, kind).estimate()?.mean)
    == [-9.0, 12.0, -6.0, 0.0, 0.0, 0.0]
  verdicts: List<Verdict> = [
    :looks_brighter, :looks_dimmer, :looks_brighter, :unclear, :unclear, :unclear,
  ]
  expect kinds.map(kind => gather(walks, kind).verdict()) == verdicts
}

fn is_told_she_is_fooled(walks: [Walk]) -> Bool {
  kinds.any(kind => gather(walks, kind).verdict() is :looks_brighter | :looks_dimmer)
}

// The walks of 1,000 players whose matches scatter normally by 5 levels, at the plain walls too.
// Each kind of scenery pushes them `strength` levels its usual way.
fn simulate_players(walk_count: Size, strength: Int) -> List<List<Walk>> {
  List.filled_by(1000, player => {
    var rng = random.stream(1, player), walks = List<Walk>()
    for _ in 0..walk_count {
      scatter =
        List.filled_by(11, _ => (5.0 * rng.normal()).round().to_int() else panic("it's small"))
      luck = Luck { ..calm, tie_break: rng.below(1_000_000) }
      walk = play(walks, luck, (background, index) => match background.seems {
        :brighter => scatter[index] - strength
        :unchanged => scatter[index]
        :dimmer => scatter[index] + strength
      })

      walks.push(walk)
    }

    walks
  })
}

test "fewer than 1 in 10 players whom no scenery affects are told that it does" {
  set_time_limit(120s)
  players = simulate_players(10, 0)
  expect players.count(walks => is_told_she_is_fooled(walks[..3])) < 100
  expect players.count(walks => is_told_she_is_fooled(walks)) < 100
}

test "more than 9 in 10 players whom scenery pushes 12 levels are told so after three walks" {
  set_time_limit(120s)
  expect simulate_players(3, 12).count(walks => is_told_she_is_fooled(walks)) > 900
}

fn at_first_stop() -> Outing {
  var outing = Outing(50)
  outing.move_on([], calm)
  outing
}

// She accepts each of these levels in turn, on her first walk.
fn leave_at(edit outing: Outing, levels: [Level], luck: Luck = calm) {
  for level in levels {
    while outing.level() != level {
      outing.tend(if outing.level() < level { :fan } else { :shade })
    }

    outing.move_on([], luck)
  }
}

test "after going back, the new level replaces a slip, and the next stop starts as before" {
  var outing = at_first_stop()
  leave_at(edit outing, [50], luck: Luck { gust: 20, seed: 2, tie_break: 0 })
  second = outing.place
  outing.move_on([], Luck { gust: -13, seed: 3, tie_break: 1 })
  third = outing.place
  outing.go_back()
  expect outing.place == second and outing.level() == 70
  leave_at(edit outing, [42])
  expect outing.place == third and outing.level() == 37
  leave_at(edit outing, [50; 9])
  expect outing.walk.stops.map(it => it.level) == [50, 42, 50, 50, 50, 50, 50, 50, 50, 50, 50]
  expect outing.walk.reading(1).push == -8
  expect summarize(outing.walk).average_miss.to_fixed(1) == "0.7"
}

test "mending a plain stop redraws the forgetting on both sides" {
  var outing = at_first_stop()
  leave_at(edit outing, [50, 50, 50, 50, 50, 70])
  outing.go_back()
  leave_at(edit outing, [55, 50, 50, 50, 50, 50])
  expect outing.walk.readings().map(it => it.forgetting) == [0, 1, 2, 3, 4, 5, 4, 3, 2, 1, 0]
  expect outing.walk.reading(4).push == -4
  expect summarize(outing.walk).average_miss.to_fixed(1) == "0.5"
}

// Stop 9 is her second alley. Pushes of 0 and 20 leave it the least certain, and 0 and 0 don't.
test "a slip that has been mended no longer steers the next background" {
  var outing = at_first_stop()
  leave_at(edit outing, [50; 8])
  leave_at(edit outing, [70], luck: Luck { gust: -9, seed: 7, tie_break: 1 })
  expect outing.place == :stop(Stop { background: :alley, seed: 7, level: 41 })
  outing.go_back()
  leave_at(edit outing, [50])
  expect outing.place == :stop(Stop { background: :dark_stripe, seed: 7, level: 41 })
}

type Step = tend(Tending) | accept(Luck) | back

// The model has a row for each stop that she has reached, and follows README.md's words.
test "any mix of tending, accepting and going back keeps the rules" (steps: List<Step>) {
  var outing = at_first_stop()
  for _ in 0..each(0, 8) { outing.move_on([], calm) }
  var levels: List<Int> = outing.walk.stops.map(it => Int(it.level)) + [60]
  var starts = copy levels, at = levels.size - 1
  var revisited = Set<Int>(), has_just_gone_back = false
  for step in steps {
    can_go_back = 1 <= at <= 10 and not revisited.has(at - 1) and not has_just_gone_back
    expect outing.can_go_back() == can_go_back
    match step {
      :tend(tending) => {
        outing.tend(tending)
        if at <= 10 { levels[at] = tended(levels[at], tending) }
      }
      :accept(luck) => {
        outing.move_on([], luck)
        (at, has_just_gone_back) = (min(at + 1, 11), false)
        if at == starts.size { starts.push(50 + luck.gust) }
        levels = levels[..at] + [starts[at]]
      }
      :back => {
        outing.go_back()
        if can_go_back {
          (at, has_just_gone_back) = (at - 1, true)
          revisited.add(at)
        }
      }
    }

    expect outing.walk.stops.map(it => Int(it.level)) == levels[..at]
    expect if at <= 10 { outing.level() == levels[at] } else { outing.place is :door }
  }
}
