import json
import ../samples { finish, household_of, walk_p, walk_q }

test "a removed walker's walk goes to nobody, even to one who has taken her name" {
  var household = household_of([("Me", [walk_p]), ("Ana", [walk_q])])
  household.remove(1, 99)
  household.add(2, "Ana")
  finish(edit household, 1, walk_p)
  expect household.walkers.map(walker => walker.notebook.walks) == [[walk_p], []]
  expect household.walker_or_earliest(1).name == "Me" and household.walker_or_earliest(2).id == 2
}

fn walk_seeded(seed: u16) -> Walk {
  json.decode<Walk>(json.encode(walk_p).replace(`"seed":0`, "\"seed\":{seed}"))
}

test "walks from three tabs keep their order, whichever tab's are recorded first" {
  [saved, early, between, late, other] =
    List.filled_by(5, at => walk_seeded(u16(at))) else panic("there are five")
  var household = household_of([("Ana", [saved])])
  (first, rival) = (household.arrival(0, early), household.arrival(0, other))
  finish(edit household, 0, between)
  var in_her_tab = copy household
  in_her_tab.record(first)
  second = in_her_tab.arrival(0, late)
  (order, tied) = each(
    ([rival, first, second], [early, other]),
    ([first, rival, second], [other, early]),
    ([first, second, rival], [other, early]),
  )
  for arrival in order { household.record(arrival) }
  expect household.walkers[0].notebook.walks == [saved, tied[0], tied[1], between, late]
}

test "a late walk goes last if the one before it has been damaged since" {
  arrival = household_of([("Ana", [walk_seeded(1), walk_seeded(2)])]).arrival(0, walk_q)
  var household = household_of([("Ana", [walk_seeded(1)])])
  household.record(arrival)
  expect household.walkers[0].notebook.walks == [walk_seeded(1), walk_q]
}
