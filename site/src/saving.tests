// Saving walks and changes, with other tabs open and with storage that's full. The scripts in test/
// have what needs real tabs.
import json
import test_tabs { BrowserTab, css, wait }
import ./player {
  buttons_home, choose, keys_with_walks, leave_at, open_game, open_household, reach_stop, refusals,
  rename, set_out_knowing_glow, walk_home, walkers_listed,
}
import ./rules/samples { household_of, late_text, walk_p, walk_q }

with test_tabs

const unsaved_notice = "Your changes couldn't be saved on this device."

test "a walk is saved once, as soon as its last stop is accepted" {
  set_time_limit(120s)
  tab = open_game(walks: [walk_p])
  walk_home(tab)
  tab.reload()
  tab.click("Your last walk")
  expect tab.is_visible("Your eyes, after 2 walks")
}

test "a walk that's left unfinished isn't saved" {
  tab = open_game()
  reach_stop(tab, 2)
  tab.reload()
  expect tab.is_visible("Borrow a coal") and not tab.is_visible("Your last walk")
}

test "two tabs that walk at the same time both have their walks kept" {
  set_time_limit(180s)
  tabs = [open_game(), open_game()]
  for tab in tabs { tab.set_frame_rate(1) }
  for step in buttons_home + ["Line them up"] {
    for tab in tabs { tab.click(step) }
    wait(2s)
  }

  for tab in tabs { expect tab.is_visible("Your eyes, after 2 walks") }
}

test "a walk doesn't overwrite one that was saved while this tab was frozen" {
  set_time_limit(120s)
  tab = open_game()
  tab.store(:local, "notebook", "\{\"walks\":{json.encode([walk_p])}}", is_heard: false)
  walk_home(tab)
  tab.click("Line them up")
  expect tab.is_visible("Your eyes, after 2 walks")
}

test "a change keeps what another tab saved while this one was frozen" {
  other = open_household([("Ana", [walk_p, walk_q]), ("Ben", [walk_q])])
  newer = other.stored(:local, "notebook")
  other.close()
  tab = open_household([("Ana", [walk_p])])
  tab.store(:local, "notebook", newer, is_heard: false)
  player.add_walker(tab, "ben")
  expect refusals(tab) == ["Another walker already has that name."]
  tab.click("Close")
  player.add_walker(tab, "Cy")
  expect walkers_listed(tab) == ["Ana 2 walks", "Ben 1 walk", "Cy 0 walks"]
}

test "a change that the browser won't save is refused, and isn't saved later" {
  tab = open_game(walks: [walk_p])
  tab.set_storage_full(true)
  player.add_walker(tab, "Ben")
  expect refusals(tab) == ["This browser wouldn’t save that, so nothing was changed."]
  tab.click("Close")
  expect walkers_listed(tab) == ["Me 1 walk"]
  tab.set_storage_full(false)
  player.add_walker(tab, "Cy")
  tab.reload()
  expect walkers_listed(tab) == ["Me 1 walk", "Cy 0 walks"]
}

test "a choice that can't be saved has the notice too, until it's dismissed" {
  tab = open_household([("Ana", []), ("Ben", [])])
  tab.set_storage_full(true)
  choose(tab, "Ben")
  expect tab.is_visible(unsaved_notice)
  tab.click("Dismiss")
  expect not tab.is_visible(unsaved_notice)
}

test "if the walk can't be saved, she still sees it, and it still counts for now" {
  set_time_limit(120s)
  tab = open_game()
  tab.set_storage_full(true)
  walk_home(tab)
  tab.click("Line them up")
  expect tab.count(css(".captions li")) == 12 and tab.is_visible("Your eyes, after 1 walk")
  tab.hide()
  tab.show()
  expect tab.is_visible("Your eyes, after 1 walk")
}

test "an unsaved walk follows another tab's save, and its notice goes" {
  set_time_limit(120s)
  (hers, his) = (open_household([("Ana", []), ("Ben", [])]), open_game())
  hers.set_storage_full(true)
  walk_home(hers)
  hers.set_storage_full(false)
  expect hers.is_visible(unsaved_notice)
  rename(his, "Ben", "Bo")
  wait(5s)
  expect not hers.is_visible(unsaved_notice)
  hers.close()
  expect his.texts(css(".choice")) == ["Ana 1 walk", "Bo 0 walks"]
  his.reload()
  expect walkers_listed(his) == ["Ana 1 walk", "Bo 0 walks"]
}

test "a late walk counts once, before, while and after it moves into the household" {
  tab = open_household([("Ana", each([walk_p][..], [walk_p, walk_q][..])), ("Ben", [])])
  tab.store(:local, "notebook.late.1", late_text(0, walk_q))
  expect walkers_listed(tab) == ["Ana 2 walks", "Ben 0 walks"]
  rename(tab, "Ben", "Bo")
  expect keys_with_walks(tab).all(name => name == "notebook")
  expect tab.stored(:local, "notebook")
    == json.encode(household_of([("Ana", [walk_p, walk_q]), ("Bo", [])]))
}

test "a walk that's saved late goes before one that she finished after it" {
  set_time_limit(600s)
  (first, second) = (open_household([("Ana", [])]), open_game())
  first.set_storage_full(true)
  leave_at(first, set_out_knowing_glow(first) + 10, times: 11)
  first.set_storage_full(false)
  leave_at(second, set_out_knowing_glow(second) + 2, times: 11)
  wait(5s)
  expect walkers_listed(open_game()) == ["Ana 2 walks"]
  first.reload()
  first.click("Your last walk")
  expect first.texts(css(".stats dd"))[0] == "2.0" and first.is_visible("Your best walk yet")
}
