// Walks, and saved text, for tests to use.
import json
import ./background { Background, kinds }
import ./glow { Level }
import ./household { Arrival, Household }
import ./walk { Stop, Target, Walk, is_plain_stop }

// A walk on which the ember was left at these levels. Its scenery goes round `route` in order.
pub fn walk_of(target: Target, levels: [Level], route: [Background] = kinds) -> Walk {
  var made = Walk(target), seen = 0
  for index, level in levels {
    if is_plain_stop(index) {
      made.leave(Stop { background: :plain, seed: index, level })
    } else {
      made.leave(Stop { background: route[seen % route.size], seed: index, level })
      seen += 1
    }
  }

  made
}

// A walk with no forgetting, whose first scenery is all of this kind and gives these pushes. The
// rest of it is lamplit tiles, which don't move her.
pub fn walk_pushed_by(kind: Background, pushes: [Int]) -> Walk {
  require pushes.size <= 4

  levels: List<Level> =
    [50] + pushes.map(push => Level(50 + push)) + List.filled(10 - pushes.size, Level(50))
  walk_of(
    50,
    levels,
    route: List.filled(pushes.size, kind) + List.filled(8, Background.lamplit_tile),
  )
}

// A notebook as it's saved. Each entry is the JSON of one walk, or whatever has taken its place.
pub fn notebook_text(entries: [Text]) -> Text { "\{\"walks\":[{entries.join(",")}]}" }

// Her misses add up to 51. The alley pushes her −8 twice, and the doorway +12 twice.
pub const walk_p = walk_of(50, [50, 42, 62, 47, 54, 50, 48, 52, 42, 62, 50])

// Her misses add up to 16. The alley pushes her +8 and then −8.
pub const walk_q = walk_of(50, [50, 58, 50, 50, 50, 50, 50, 50, 42, 50, 50])

pub fn finish(edit household: Household, borrower: Int, walk: Walk) {
  arrival = household.arrival(borrower, walk)
  household.record(arrival)
}

// The first is renamed from "Me". Each one's id is her place in the list, from 0.
pub fn household_of(walkers: [(Str, List<Walk>)]) -> Household {
  var household = Household()
  for id, (name, walks) in walkers {
    if id == 0 { household.rename(id, name) } else { household.add(id, name) }
    for walk in walks { finish(edit household, id, walk) }
  }

  household
}

// Her misses go both ways, and add up to `total` without their signs.
pub fn walk_missing_by(total: Int) -> Walk {
  walk_of(50, [45, 50 + total - 10, 50, 50, 50, 50, 50, 50, 50, 50, 55])
}

// It has walk P's pushes, but she remembers the glow as 4 levels brighter than it was.
pub const walk_p_misremembered = walk_of(50, [54, 46, 66, 51, 58, 54, 52, 56, 46, 66, 54])

// Each has pushes of its own, and is known by its glow, which is 40 more than its number.
pub fn nth_walk(number: Int) -> Walk {
  walk_of(40 + number, List.filled_by(11, stop => 40 + (number * stop) % 23))
}

pub fn nth_entry(number: Int) -> Text { json.encode(nth_walk(number)) }

pub fn two_of_four_damaged() -> Text {
  notebook_text(["7", nth_entry(2), nth_entry(3), json.encode(walk_of(44, [50; 10]))])
}

pub fn cut_off() -> Text { notebook_text([nth_entry(1), nth_entry(2)]).first_bytes(800) }

// Ana has walks 1 to 3, of which the second is damaged. Ben has walks 4 and 5.
pub fn one_of_anas_damaged() -> Text {
  (hers, his) = ([nth_walk(1), nth_walk(2), nth_walk(3)], [nth_walk(4), nth_walk(5)])
  sound = json.encode(household_of([("Ana", hers), ("Ben", his)]))
  sound.replace(nth_entry(2), nth_entry(2).replace(`"level":40`, `"level":101`))
}

// A late walk as it's saved. It was finished after walk P.
pub fn late_text(borrower: Int, finished: Walk) -> Text {
  arrival = Arrival { ..household_of([("Ana", [walk_p])]).arrival(0, finished), borrower }
  json.fill(`{"turn":1,"late":?}`, arrival)
}
