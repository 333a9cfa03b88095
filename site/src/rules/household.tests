import ./samples { household_of, walk_p, walk_q }

fn Household.names(self) -> List<Text> { @walkers.map(walker => Text(walker.name)) }

test "a name is trimmed, has 1 to 20 code points, and differs by more than the case of A to Z" {
  var household = Household()
  household.add(1, "  Ana ")
  expect household.add(2, "ANA") fails Refusal.name_taken
  expect household.add(2, " \t\u{a0}\u{3000}") fails Refusal.no_name
  expect household.add(2, "a".repeat(21)) fails Refusal.long_name
  for id, name in ["é".repeat(20), "É".repeat(20), "🔥".repeat(20)] { household.add(id + 2, name) }
  expect household.names() == ["Me", "Ana", "é".repeat(20), "É".repeat(20), "🔥".repeat(20)]
}

test "there's room for 30 walkers, and for another once one has gone" {
  var household = Household()
  for id in 1..30 { household.add(id, "Pupil {id}") }
  expect household.add(30, "Late") fails Refusal.full
  household.rename(7, "Seven")
  household.remove(8, 99)
  household.add(30, "Late")
  expect household.walkers.size == 30
}

test "she may change the case of her own name, but not take another's" {
  var household = household_of([("Me", [walk_p]), ("Ana", [walk_q])])
  household.rename(1, "ANA")
  expect household.rename(1, "me") fails Refusal.name_taken
  expect household.rename(2, "Cy") fails Refusal.gone
  expect household == household_of([("Me", [walk_p]), ("ANA", [walk_q])])
}

test "removing the last walker leaves a fresh Me" {
  var household = household_of([("Ana", [walk_p])])
  household.remove(0, 99)
  expect household == Household(id: 99)
}
