import json
import ./samples { finish, household_of, notebook_text, walk_p, walk_q }

fn Household.names(self) -> List<Text> { @walkers.map(walker => Text(walker.name)) }

test "a name is trimmed, has 1 to 20 code points, and differs by more than the case of A to Z" {
  var household = Household()
  household.add(1, "  Ana ")
  expect household.add(2, "ANA") fails Refusal.name_taken
  expect household.add(2, " \t\u{a0}\u{3000}") fails Refusal.no_name
  expect household.add(2, "a".repeat(21)) fails Refusal.long_name
  for id, name in ["é".repeat(20), "É".repeat(20), "🔥".repeat(20)] { household.add(id + 2, name) }
  expect household.names() == ["Me", "Ana", "é".repeat(20), "É".repeat(20), "🔥".repeat(20)]
}

test "there's room for 30 walkers, and for another once one has gone" {
  var household = Household()
  for id in 1..30 { household.add(id, "Pupil {id}") }
  expect household.add(30, "Late") fails Refusal.full
  household.rename(7, "Seven")
  household.remove(8, 99)
  household.add(30, "Late")
  expect household.walkers.size == 30
}

test "she may change the case of her own name, but not take another's" {
  var household = household_of([("Me", [walk_p]), ("Ana", [walk_q])])
  household.rename(1, "ANA")
  expect household.rename(1, "me") fails Refusal.name_taken
  expect household.rename(2, "Cy") fails Refusal.gone
  expect household == household_of([("Me", [walk_p]), ("ANA", [walk_q])])
}

test "a removed walker's walk goes to nobody, even to one who has taken her name" {
  var household = household_of([("Me", [walk_p]), ("Ana", [walk_q])])
  household.remove(1, 99)
  household.add(2, "Ana")
  finish(edit household, 1, walk_p)
  expect household.walkers.map(walker => walker.notebook.walks) == [[walk_p], []]
  expect household.walker_or_earliest(1).name == "Me" and household.walker_or_earliest(2).id == 2
}

fn walk_seeded(seed: u16) -> Walk {
  json.decode<Walk>(json.encode(walk_p).replace(`"seed":0`, "\"seed\":{seed}"))
}

test "walks from three tabs keep their order, whichever tab's are recorded first" {
  [saved, early, between, late, other] =
    List.filled_by(5, at => walk_seeded(u16(at))) else panic("there are five")
  var household = household_of([("Ana", [saved])])
  (first, rival) = (household.arrival(0, early), household.arrival(0, other))
  finish(edit household, 0, between)
  var in_her_tab = copy household
  in_her_tab.record(first)
  second = in_her_tab.arrival(0, late)
  (order, tied) = each(
    ([rival, first, second], [early, other]),
    ([first, rival, second], [other, early]),
    ([first, second, rival], [other, early]),
  )
  for arrival in order { household.record(arrival) }
  expect household.walkers[0].notebook.walks == [saved, tied[0], tied[1], between, late]
}

test "a late walk goes last if the one before it has been damaged since" {
  arrival = household_of([("Ana", [walk_seeded(1), walk_seeded(2)])]).arrival(0, walk_q)
  var household = household_of([("Ana", [walk_seeded(1)])])
  household.record(arrival)
  expect household.walkers[0].notebook.walks == [walk_seeded(1), walk_q]
}

test "removing the last walker leaves a fresh Me" {
  var household = household_of([("Ana", [walk_p])])
  household.remove(0, 99)
  expect household == Household(id: 99)
}

fn read(saved: Str) -> Household { read_household(saved) else panic("it has a list") }

fn Household.walk_counts(self) -> List<Int> { @walkers.map(walker => walker.notebook.walks.size) }

const three = json.encode(household_of([
  ("Ana", [walk_p, walk_q]),
  ("Ben", [walk_q]),
  ("Cy", [walk_p, walk_p, walk_p]),
]))

test "a notebook from before there were walkers becomes Me's, sound or damaged" {
  entry = json.encode(walk_p)
  expect read(notebook_text([entry, entry])) == household_of([("Me", [walk_p, walk_p])])
  [me] = read(notebook_text([entry, "7"])).walkers else panic("there's one")
  expect me.name == "Me" and me.notebook.walks == [walk_p] and me.notebook.damaged_count == 1
  expect read_household(each("", "7", `{"walkers":[]}`, three.first_bytes(900))) is none
}

test "whatever is wrong with a name, she keeps her walks as Walker 1" {
  name = each(
    `"name":7`,
    `"name":null`,
    `"name":""`,
    `"name":" Ben"`,
    `"name":"Benjamin Bartholomews"`,
    `"name":"aNA"`,
    `"name":"Ben","name":"Bo"`,
    `"nane":"Ben"`,
  )
  expect read(three.replace(`"name":"Ben"`, name)) == read(three.replace("Ben", "Walker 1"))
}

test "half a surrogate pair is read as the replacement character, which is a fit name" {
  expect read(three.replace("Ben", `\ud800`)) == read(three.replace("Ben", "\u{fffd}"))
}

test "a spare name is the first that nobody has, earlier or later" {
  saved = three.replace(`"Ana"`, "7").replace(`"Ben"`, "7").replace("Cy", "WALKER 2")
  expect read(saved).names() == ["Walker 1", "Walker 3", "WALKER 2"]
  expect read(saved).walk_counts() == [2, 1, 3]
}

test "damage to an id, or to a count of damage, costs nothing" {
  (sound, damaged) = each(
    (`"id":0`, `"id":"x"`),
    (`"id":1`, `"id":2`),
    (`"id":1,`, ""),
    (`"damaged_count":0`, `"damaged_count":-1`),
    (`"is_unreadable":false`, `"is_unreadable":7`),
  )
  expect three.contains(sound)
  household = read(three.replace(sound, damaged))
  expect household.names() == ["Ana", "Ben", "Cy"] and household.walk_counts() == [2, 1, 3]
}

test "damage is counted for its own walker, through any saves, until she finishes a walk" {
  var household = read(three.replace(`"level":58`, `"level":101`))
  finish(edit household, 1, walk_q)
  household = read(json.encode(household).replace(`"level":62`, `"level":101`))
  expect household.walkers.map(walker => walker.notebook.damaged_count) == [2, 0, 3]
  expect household.walk_counts() == [0, 1, 0]
}

test "an entry that has no list of walks costs no other walker" {
  household = read(three.replace(`{"id":1`, `7,{"name":"Dee","notebook":[]},{"id":1`))
  expect household.names() == ["Ana", "Walker 1", "Dee", "Ben", "Cy"]
  expect household.walk_counts() == [2, 0, 0, 1, 3]
  expect household.walkers.map(it => it.notebook.is_unreadable) == [false, true, true, false, false]
  expect read(json.encode(household)) == household
}

test "saved text with over 30 walkers loses none, and has room for no more" {
  entry = json.encode(household_of([("Ana", [walk_p])]).walkers[0])
  var household = read("\{\"walkers\":[{List.filled(32, entry).join(",")}]}")
  expect household.walk_counts() == List.filled(32, 1) and household.names()[31] == "Walker 31"
  expect household.add(99, "Late") fails Refusal.full
}
