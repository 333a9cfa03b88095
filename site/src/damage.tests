// What the page does with a saved notebook that has been damaged.
import json
import random
import test_tabs { BrowserTab, css }
import ./player {
  add_walker, all_lost, choose, go, heading, keys_with, notices, one_lost, open_game,
  open_with_saved, ranking, reach_stop, start_over, two_lost, walk_home, walkers_listed, who,
}
import ./rules/samples {
  cut_off, household_of, notebook_text, nth_entry, nth_walk, one_of_anas_damaged,
  two_of_four_damaged, walk_of,
}
import ./rules/walk { Walk }

with test_tabs

fn glow_lined_up(tab: BrowserTab) -> Text { tab.texts(css(".captions b"))[0] }

test "one damaged walk among twenty is announced, and the others still count" {
  set_time_limit(120s)
  var sound = List.filled_by(20, at => nth_walk(at + 1))
  var entries = sound.map(walk => json.encode(walk))
  entries[7] = entries[7].replace(`"level":48`, `"level":101`)
  sound.remove(7)
  undamaged = open_game(walks: sound)
  undamaged.click("Your last walk")
  figures = undamaged.texts(css(".notebook, .stats, .chart"))
  undamaged.close()

  tab = open_with_saved(notebook_text(entries))
  expect tab.is_visible("Your last walk") and notices(tab) == [one_lost]
  tab.reload()
  expect notices(tab) == [one_lost]
  tab.click("Your last walk")
  expect notices(tab) == [one_lost] and glow_lined_up(tab) == "60"
  expect tab.is_visible("Your eyes, after 19 walks")
  expect tab.texts(css(".notebook, .stats, .chart")) == figures

  tab.reload()
  walk_home(tab)
  tab.click("Line them up")
  expect tab.is_visible("Your eyes, after 20 walks") and notices(tab) == []
  tab.reload()
  expect notices(tab) == []
  tab.click("Your last walk")
  expect tab.is_visible("Your eyes, after 20 walks") and notices(tab) == []
}

test "if the last walk is damaged, the last sound one is shown" {
  tab = open_with_saved(two_of_four_damaged())
  expect notices(tab) == [two_lost]
  tab.click("Your last walk")
  expect notices(tab) == [two_lost] and glow_lined_up(tab) == "43"
  expect tab.is_visible("Your eyes, after 2 walks")
}

test "a notebook that's cut off is announced, until she finishes a walk" {
  set_time_limit(120s)
  tab = open_with_saved(cut_off())
  tab.reload()
  expect notices(tab) == [all_lost] and not tab.is_visible("Your last walk")
  walk_home(tab)
  tab.click("Line them up")
  expect tab.is_visible("Your eyes, after 1 walk") and notices(tab) == []
}

test "the notice outlasts a walk that's given up, and a newcomer sees none" {
  set_time_limit(120s)
  expect notices(open_game()) == []
  (saved, notice) = each((two_of_four_damaged(), two_lost), (cut_off(), all_lost))
  tab = open_with_saved(saved)
  reach_stop(tab, 2)
  start_over(tab)
  expect notices(tab) == [notice] and tab.stored(:local, "notebook") == saved
}

test "a finished walk ends the notice, even if it can't be saved" {
  set_time_limit(120s)
  (saved, walks) = each((two_of_four_damaged(), "3 walks"), (cut_off(), "1 walk"))
  tab = open_with_saved(saved)
  tab.set_storage_full(true)
  walk_home(tab)
  tab.click("Line them up")
  expect tab.is_visible("Your eyes, after {walks}") and notices(tab) == []
}

// The ways that a saved walk can go wrong: as a whole, in a field's type, or by breaking a rule.
fn damaged_forms(number: Int) -> List<Text> {
  entry = nth_entry(number)
  (target, level) = ("\"target\":{40 + number}", `"level":40`)
  extra_stop = `,{"background":"alley","seed":0,"level":50}]`
  [
    "7",
    "null",
    "true",
    `"walk"`,
    "[]",
    `{}`,
    "[{entry}]",
    json.quote(entry),
    "[".repeat(500) + "]".repeat(500),
    entry.replace(target, `"target":37`),
    entry.replace(target, `"target":63`),
    entry.replace(target, `"tarjet":50`),
    entry.replace(target, "{target},\"target\":38"),
    entry.replace(level, `"level":101`),
    entry.replace(level, `"level":-1`),
    entry.replace(level, `"level":40.5`),
    entry.replace(level, `"level":1e999`),
    entry.replace(level, `"level":99999999999999999999`),
    entry.replace(level, `"level":"40"`),
    entry.replace(level, `"level":null`),
    entry.replace(`"seed":3,`, ""),
    entry.replace(`"seed":3`, `"seed":1000000`),
    entry.replace("alley", "attic"),
    entry.replace("alley", `\ud800`),
    entry.replace("alley", "plain"),
    entry.replace("plain", "alley"),
    entry.replace("]", extra_stop),
    json.encode(walk_of(50, [50; 10])),
    json.encode(Walk(50)),
  ]
}

// All that the results say, once the page has been loaded with these entries, apart from the
// notice.
fn results_for(tab: BrowserTab, entries: [Text]) -> List<Text> {
  tab.store(:local, "notebook", notebook_text(entries))
  tab.reload()
  if tab.is_visible("Your last walk") { tab.click("Your last walk") }
  tab.texts(css(".doorstep > :not(.uncounted)"))
}

test "whatever is damaged, and wherever, the results are those of the sound walks alone" {
  set_time_limit(300s)
  var rng = random.new(1)
  tab = open_game()
  tab.set_frame_rate(1)
  for form in damaged_forms(20) {
    sound = List.filled_by(rng.below(5), _ => nth_entry(rng.below(20)))
    damaged = [form] + rng.sample(damaged_forms(21), rng.below(2))
    var entries = copy sound
    for entry in damaged { entries.insert(rng.below(entries.size + 1), entry) }
    expected = results_for(tab, sound)
    expect notices(tab) == [] and expected.is_empty() == sound.is_empty()
    expect results_for(tab, entries) == expected
    expect notices(tab) == [if damaged.size == 1 { one_lost } else { two_lost }]
  }
}

test "any text that isn't a list of walks is announced as an unread notebook" {
  tab = open_with_saved(
    each("", "null", "7", `{}`, `{"walks":null}`, `{"walks":{}}`, `{"walks":[]}x`)
  )
  expect notices(tab) == [all_lost] and not tab.is_visible("Your last walk")
}

test "Me's notice about an older notebook outlasts adding someone, who doesn't see it" {
  (saved, notice) = each((two_of_four_damaged(), two_lost), (cut_off(), all_lost))
  tab = open_with_saved(saved)
  add_walker(tab, "Ben")
  expect notices(tab) == []
  tab.reload()
  choose(tab, "Me")
  expect notices(tab) == [notice] and keys_with(tab, saved) != []
}

test "a damaged notebook doesn't stop the game" {
  tab = open_game()
  tab.store(:local, "notebook", `{"walks":[{"target":50,"stops":[]}]}`)
  tab.reload()
  expect not tab.is_visible("Your last walk")
  go(tab, "Borrow a coal")
  expect heading(tab) == "Study this glow."
}

test "damage shows only to its walker, even after another has saved a walk" {
  set_time_limit(120s)
  tab = open_with_saved(one_of_anas_damaged())
  expect notices(tab) == [one_lost]
  choose(tab, "Ben")
  expect notices(tab) == []
  walk_home(tab)
  tab.reload()
  expect who(tab) == "Ben" and notices(tab) == []
  choose(tab, "Ana")
  expect notices(tab) == [one_lost]
}

test "the ranking counts only her sound walks" {
  set_time_limit(120s)
  tab = open_with_saved(one_of_anas_damaged())
  choose(tab, "Ben")
  walk_home(tab)
  tab.reload()
  expect ranking(tab).map(row => row.split(' ').list()[1..3].join(" ")).sorted()
    == ["Ana 2", "Ben 3"]
}

test "a walker whose name is damaged is shown as Walker 1, with her walks" {
  sound = json.encode(household_of([("Ben", [nth_walk(4), nth_walk(5), nth_walk(6)])]))
  tab = open_with_saved(sound.replace(`"Ben"`, "7"))
  expect walkers_listed(tab) == ["Walker 1 3 walks"] and who(tab) == "Walker 1"
}
