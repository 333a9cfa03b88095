// Walks for tests to use.
import ./background { Background, kinds }
import ./glow { Level }
import ./household { Household }
import ./walk { Stop, Target, Walk, is_plain_stop }

// A walk on which the ember was left at these levels. Its scenery goes round `route` in order.
pub fn walk_of(target: Target, levels: [Level], route: [Background] = kinds) -> Walk {
  var made = Walk(target), seen = 0
  for index, level in levels {
    if is_plain_stop(index) {
      made.leave(Stop { background: :plain, seed: index, level })
    } else {
      made.leave(Stop { background: route[seen % route.size], seed: index, level })
      seen += 1
    }
  }

  made
}

// A walk with no forgetting, whose first scenery is all of this kind and gives these pushes. The
// rest of it is lamplit tiles, which don't move her.
pub fn walk_pushed_by(kind: Background, pushes: [Int]) -> Walk {
  require pushes.size <= 4

  levels: List<Level> =
    [50] + pushes.map(push => Level(50 + push)) + List.filled(10 - pushes.size, Level(50))
  walk_of(
    50,
    levels,
    route: List.filled(pushes.size, kind) + List.filled(8, Background.lamplit_tile),
  )
}

// A notebook as it's saved. Each entry is the JSON of one walk, or whatever has taken its place.
pub fn notebook_text(entries: [Text]) -> Text { "\{\"walks\":[{entries.join(",")}]}" }

// Her misses add up to 51. The alley pushes her −8 twice, and the doorway +12 twice.
pub const walk_p = walk_of(50, [50, 42, 62, 47, 54, 50, 48, 52, 42, 62, 50])

// Her misses add up to 16. The alley pushes her +8 and then −8.
pub const walk_q = walk_of(50, [50, 58, 50, 50, 50, 50, 50, 50, 42, 50, 50])

pub fn finish(edit household: Household, borrower: Int, walk: Walk) {
  arrival = household.arrival(borrower, walk)
  household.record(arrival)
}

// The first is renamed from "Me". Each one's id is her place in the list, from 0.
pub fn household_of(walkers: [(Str, List<Walk>)]) -> Household {
  var household = Household()
  for id, (name, walks) in walkers {
    if id == 0 { household.rename(id, name) } else { household.add(id, name) }
    for walk in walks { finish(edit household, id, walk) }
  }

  household
}

// Her misses go both ways, and add up to `total` without their signs.
pub fn walk_missing_by(total: Int) -> Walk {
  walk_of(50, [45, 50 + total - 10, 50, 50, 50, 50, 50, 50, 50, 50, 55])
}

// It has walk P's pushes, but she remembers the glow as 4 levels brighter than it was.
pub const walk_p_misremembered = walk_of(50, [54, 46, 66, 51, 58, 54, 52, 56, 46, 66, 54])
