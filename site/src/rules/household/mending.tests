import json
import ../samples { finish, household_of, notebook_text, walk_p, walk_q }

fn read(saved: Str) -> Household { read_household(saved) else panic("it has a list") }

fn Household.walk_counts(self) -> List<Int> { @walkers.map(walker => walker.notebook.walks.size) }

const three = json.encode(household_of([
  ("Ana", [walk_p, walk_q]),
  ("Ben", [walk_q]),
  ("Cy", [walk_p, walk_p, walk_p]),
]))

test "a notebook from before there were walkers becomes Me's, sound or damaged" {
  entry = json.encode(walk_p)
  expect read(notebook_text([entry, entry])) == household_of([("Me", [walk_p, walk_p])])
  [me] = read(notebook_text([entry, "7"])).walkers else panic("there's one")
  expect me.name == "Me" and me.notebook.walks == [walk_p] and me.notebook.damaged_count == 1
  expect read_household(each("", "7", `{"walkers":[]}`, three.first_bytes(900))) is none
}

test "whatever is wrong with a name, she keeps her walks as Walker 1" {
  name = each(
    `"name":7`,
    `"name":null`,
    `"name":""`,
    `"name":" Ben"`,
    `"name":"Benjamin Bartholomews"`,
    `"name":"aNA"`,
    `"name":"Ben","name":"Bo"`,
    `"nane":"Ben"`,
  )
  expect read(three.replace(`"name":"Ben"`, name)) == read(three.replace("Ben", "Walker 1"))
}

test "half a surrogate pair is read as the replacement character, which is a fit name" {
  expect read(three.replace("Ben", `\ud800`)) == read(three.replace("Ben", "\u{fffd}"))
}

test "a spare name is the first that nobody has, earlier or later" {
  saved = three.replace(`"Ana"`, "7").replace(`"Ben"`, "7").replace("Cy", "WALKER 2")
  expect read(saved).names() == ["Walker 1", "Walker 3", "WALKER 2"]
  expect read(saved).walk_counts() == [2, 1, 3]
}

test "damage to an id, or to a count of damage, costs nothing" {
  (sound, damaged) = each(
    (`"id":0`, `"id":"x"`),
    (`"id":1`, `"id":2`),
    (`"id":1,`, ""),
    (`"damaged_count":0`, `"damaged_count":-1`),
    (`"is_unreadable":false`, `"is_unreadable":7`),
  )
  expect three.contains(sound)
  household = read(three.replace(sound, damaged))
  expect household.names() == ["Ana", "Ben", "Cy"] and household.walk_counts() == [2, 1, 3]
}

test "damage is counted for its own walker, through any saves, until she finishes a walk" {
  var household = read(three.replace(`"level":58`, `"level":101`))
  finish(edit household, 1, walk_q)
  household = read(json.encode(household).replace(`"level":62`, `"level":101`))
  expect household.walkers.map(walker => walker.notebook.damaged_count) == [2, 0, 3]
  expect household.walk_counts() == [0, 1, 0]
}

test "an entry that has no list of walks costs no other walker" {
  household = read(three.replace(`{"id":1`, `7,{"name":"Dee","notebook":[]},{"id":1`))
  expect household.names() == ["Ana", "Walker 1", "Dee", "Ben", "Cy"]
  expect household.walk_counts() == [2, 0, 0, 1, 3]
  expect household.walkers.map(it => it.notebook.is_unreadable) == [false, true, true, false, false]
  expect read(json.encode(household)) == household
}

test "saved text with over 30 walkers loses none, and has room for no more" {
  entry = json.encode(household_of([("Ana", [walk_p])]).walkers[0])
  var household = read("\{\"walkers\":[{List.filled(32, entry).join(",")}]}")
  expect household.walk_counts() == List.filled(32, 1) and household.names()[31] == "Walker 31"
  expect household.add(99, "Late") fails Refusal.full
}
