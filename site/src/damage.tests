// What the page does with a saved notebook that has been damaged.
import json
import random
import test_tabs { BrowserTab, css }
import ./player {
  add_walker, choose, keys_with, open_game, open_walkers, open_with_saved, ranking, reach_stop,
  remove, start_over, walk_home, walkers_listed, who,
}
import ./rules/samples { household_of, notebook_text, walk_of }
import ./rules/walk { Walk }

with test_tabs

const one_lost = "1 saved walk couldn’t be read, and isn’t counted."
const two_lost = "2 saved walks couldn’t be read, and aren’t counted."
const all_lost = "Your saved notebook couldn’t be read."

// Each has pushes of its own, and is known by its glow, which is 40 more than its number.
fn nth_walk(number: Int) -> Walk {
  walk_of(40 + number, List.filled_by(11, stop => 40 + (number * stop) % 23))
}

fn nth_entry(number: Int) -> Text { json.encode(nth_walk(number)) }

fn two_of_four_damaged() -> Text {
  notebook_text(["7", nth_entry(2), nth_entry(3), json.encode(walk_of(44, [50; 10]))])
}

fn cut_off() -> Text { notebook_text([nth_entry(1), nth_entry(2)]).first_bytes(800) }

fn notices(tab: BrowserTab) -> List<Text> { tab.texts(css(".damage")) }

fn glow_lined_up(tab: BrowserTab) -> Text { tab.texts(css(".captions b"))[0] }

test "one damaged walk among twenty is announced, and the others still count" {
  set_time_limit(120s)
  var sound = List.filled_by(20, at => nth_walk(at + 1))
  var entries = sound.map(walk => json.encode(walk))
  entries[7] = entries[7].replace(`"level":48`, `"level":101`)
  sound.remove(7)
  undamaged = open_game(walks: sound)
  undamaged.click("Your last walk")
  figures = undamaged.texts(css(".notebook, .stats, .chart"))
  undamaged.close()

  tab = open_with_saved(notebook_text(entries))
  expect tab.is_visible("Your last walk") and notices(tab) == [one_lost]
  tab.reload()
  expect notices(tab) == [one_lost]
  tab.click("Your last walk")
  expect notices(tab) == [one_lost] and glow_lined_up(tab) == "60"
  expect tab.is_visible("Your eyes, after 19 walks")
  expect tab.texts(css(".notebook, .stats, .chart")) == figures

  tab.reload()
  walk_home(tab)
  tab.click("Line them up")
  expect tab.is_visible("Your eyes, after 20 walks") and notices(tab) == []
  tab.reload()
  expect notices(tab) == []
  tab.click("Your last walk")
  expect tab.is_visible("Your eyes, after 20 walks") and notices(tab) == []
}

test "if the last walk is damaged, the last sound one is shown" {
  tab = open_with_saved(two_of_four_damaged())
  expect notices(tab) == [two_lost]
  tab.click("Your last walk")
  expect notices(tab) == [two_lost] and glow_lined_up(tab) == "43"
  expect tab.is_visible("Your eyes, after 2 walks")
}

test "a notebook that's cut off is announced, until she finishes a walk" {
  set_time_limit(120s)
  tab = open_with_saved(cut_off())
  tab.reload()
  expect notices(tab) == [all_lost] and not tab.is_visible("Your last walk")
  walk_home(tab)
  tab.click("Line them up")
  expect tab.is_visible("Your eyes, after 1 walk") and notices(tab) == []
}

test "the notice outlasts a walk that's given up, and a newcomer sees none" {
  set_time_limit(120s)
  expect notices(open_game()) == []
  (saved, notice) = each((two_of_four_damaged(), two_lost), (cut_off(), all_lost))
  tab = open_with_saved(saved)
  reach_stop(tab, 2)
  start_over(tab)
  expect notices(tab) == [notice] and tab.stored(:local, "notebook") == saved
}

test "a finished walk ends the notice, even if it can't be saved" {
  set_time_limit(120s)
  (saved, walks) = each((two_of_four_damaged(), "3 walks"), (cut_off(), "1 walk"))
  tab = open_with_saved(saved)
  tab.set_storage_full(true)
  walk_home(tab)
  tab.click("Line them up")
  expect tab.is_visible("Your eyes, after {walks}") and notices(tab) == []
}

// The ways that a saved walk can go wrong: as a whole, in a field's type, or by breaking a rule.
fn damaged_forms(number: Int) -> List<Text> {
  entry = nth_entry(number)
  (target, level) = ("\"target\":{40 + number}", `"level":40`)
  extra_stop = `,{"background":"alley","seed":0,"level":50}]`
  [
    "7",
    "null",
    "true",
    `"walk"`,
    "[]",
    `{}`,
    "[{entry}]",
    json.quote(entry),
    "[".repeat(500) + "]".repeat(500),
    entry.replace(target, `"target":37`),
    entry.replace(target, `"target":63`),
    entry.replace(target, `"tarjet":50`),
    entry.replace(target, "{target},\"target\":38"),
    entry.replace(level, `"level":101`),
    entry.replace(level, `"level":-1`),
    entry.replace(level, `"level":40.5`),
    entry.replace(level, `"level":1e999`),
    entry.replace(level, `"level":99999999999999999999`),
    entry.replace(level, `"level":"40"`),
    entry.replace(level, `"level":null`),
    entry.replace(`"seed":3,`, ""),
    entry.replace(`"seed":3`, `"seed":1000000`),
    entry.replace("alley", "attic"),
    entry.replace("alley", `\ud800`),
    entry.replace("alley", "plain"),
    entry.replace("plain", "alley"),
    entry.replace("]", extra_stop),
    json.encode(walk_of(50, [50; 10])),
    json.encode(Walk(50)),
  ]
}

// All that the results say, once the page has been loaded with these entries, apart from the
// notice.
fn results_for(tab: BrowserTab, entries: [Text]) -> List<Text> {
  tab.store(:local, "notebook", notebook_text(entries))
  tab.reload()
  if tab.is_visible("Your last walk") { tab.click("Your last walk") }
  tab.texts(css(".doorstep > :not(.damage)"))
}

test "whatever is damaged, and wherever, the results are those of the sound walks alone" {
  set_time_limit(300s)
  var rng = random.new(1)
  tab = open_game()
  tab.set_frame_rate(1)
  for form in damaged_forms(20) {
    sound = List.filled_by(rng.below(5), _ => nth_entry(rng.below(20)))
    damaged = [form] + rng.sample(damaged_forms(21), rng.below(2))
    var entries = copy sound
    for entry in damaged { entries.insert(rng.below(entries.size + 1), entry) }
    expected = results_for(tab, sound)
    expect notices(tab) == [] and expected.is_empty() == sound.is_empty()
    expect results_for(tab, entries) == expected
    expect notices(tab) == [if damaged.size == 1 { one_lost } else { two_lost }]
  }
}

test "any text that isn't a list of walks is announced as an unread notebook" {
  tab = open_with_saved(
    each("", "null", "7", `{}`, `{"walks":null}`, `{"walks":{}}`, `{"walks":[]}x`)
  )
  expect notices(tab) == [all_lost] and not tab.is_visible("Your last walk")
}

fn keys_with_walks(tab: BrowserTab) -> List<Text> { keys_with(tab, "level") }

test "erasing removes the copy that an earlier version left, and declining removes nothing" {
  older = notebook_text([nth_entry(9)])
  tab = open_with_saved(two_of_four_damaged())
  tab.store(:local, "notebook.unread", older)
  tab.click("Your last walk")
  tab.click("Erase everyone")
  tab.click("Cancel")
  expect tab.stored(:local, "notebook") == two_of_four_damaged()
  expect tab.stored(:local, "notebook.unread") == older and notices(tab) == [two_lost]

  tab.click("Erase everyone")
  tab.click("Erase")
  expect keys_with_walks(tab) == [] and notices(tab) == []
  tab.reload()
  expect tab.is_visible("Borrow a coal") and not tab.is_visible("Your last walk")
  expect notices(tab) == []
}

test "whatever the browser holds when she erases, it keeps no walk, and loses nothing else" {
  set_time_limit(300s)
  sound = notebook_text([nth_entry(1)])
  from_newer_version = sound.replace(`"target"`, `"weather":"rain","target"`)
  saved = each(sound, two_of_four_damaged(), cut_off(), from_newer_version)
  tab = open_with_saved(sound)
  tab.set_frame_rate(1)
  tab.click("Your last walk")
  tab.store(:local, "notebook", saved, is_heard: each(true, false))
  tab.store(:local, "notebooks", "another page’s")
  if each(false, true) {
    for key in ["notebook.unread", "notebook.replaced"] { tab.store(:local, key, sound) }
  }

  tab.set_storage_full(each(false, true))
  tab.click("Erase everyone")
  tab.click("Erase")
  expect keys_with_walks(tab) == [] and tab.stored(:local, "notebooks") == "another page’s"
  expect notices(tab) == [] and not tab.is_visible("Your last walk")
  tab.reload()
  expect keys_with_walks(tab) == [] and notices(tab) == []
}

test "a walk that couldn't be saved is erased too, and doesn't come back with the next" {
  set_time_limit(180s)
  tab = if each(false, true) { open_with_saved(cut_off()) } else { open_game() }
  tab.set_storage_full(true)
  walk_home(tab)
  for button in ["Line them up", "Erase everyone", "Erase"] { tab.click(button) }
  expect keys_with_walks(tab) == [] and notices(tab) == [] and not tab.is_visible("Your last walk")
  tab.set_storage_full(false)
  walk_home(tab)
  tab.click("Line them up")
  expect tab.is_visible("Your eyes, after 1 walk")
}

test "case 7: damage shows only to its walker, and leaves the browser with her" {
  set_time_limit(180s)
  (hers, his) = ([nth_walk(1), nth_walk(2), nth_walk(3)], [nth_walk(4), nth_walk(5)])
  sound = json.encode(household_of([("Ana", hers), ("Ben", his)]))
  tab = open_with_saved(
    sound.replace(nth_entry(2), nth_entry(2).replace(`"level":40`, `"level":101`))
  )
  expect notices(tab) == [one_lost]
  choose(tab, "Ben")
  expect notices(tab) == []
  walk_home(tab)
  tab.reload()
  expect who(tab) == "Ben" and notices(tab) == []
  choose(tab, "Ana")
  expect notices(tab) == [one_lost]
  expect ranking(tab).map(row => row.split(' ').list()[1..3].join(" ")).sorted()
    == ["Ana 2", "Ben 3"]

  before = keys_with(tab, "Ana").map(key => tab.stored(:local, key))
  open_walkers(tab)
  tab.click("Remove Ana")
  expect tab.has_text(css("dialog.confirm"), "Ana has 2 walks.")
  for button in ["Cancel", "Close"] { tab.click(button) }
  expect not before.is_empty()
    and keys_with(tab, "Ana").map(key => tab.stored(:local, key)) == before

  remove(tab, "Ana")
  expect keys_with(tab, "Ana") == [] and walkers_listed(tab) == ["Ben 3 walks"]
  expect keys_with_walks(tab).all(key => key == "notebook")
  saved = tab.stored(:local, "notebook") else panic("Ben is saved")
  expect saved.split_text("target").list().size == 4
    and his.all(it => saved.contains(json.encode(it)))

  tab.store(:local, "notebook", saved.replace(`"Ben"`, "7"))
  tab.reload()
  expect walkers_listed(tab) == ["Walker 1 3 walks"] and who(tab) == "Walker 1"
}

test "case 8: an unreadable notebook can be erased or removed from the first screen" {
  tab = open_with_saved(cut_off())
  expect notices(tab) == [all_lost]
  open_walkers(tab)
  for button in each(["Erase everyone", "Erase"], ["Remove Me", "Remove"]) { tab.click(button) }
  expect keys_with_walks(tab) == []
  tab.reload()
  expect walkers_listed(tab) == ["Me 0 walks"] and notices(tab) == []
}

test "Me's notice about an older notebook outlasts adding someone, who doesn't see it" {
  (saved, notice) = each((two_of_four_damaged(), two_lost), (cut_off(), all_lost))
  tab = open_with_saved(saved)
  add_walker(tab, "Ben")
  expect notices(tab) == []
  tab.reload()
  choose(tab, "Me")
  expect notices(tab) == [notice] and keys_with(tab, saved) != []
}
