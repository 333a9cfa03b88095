// Walks that couldn't be saved when they were finished. test/ has the cases that need real tabs.
import json
import test_tabs { BrowserTab, css, wait }
import ./player {
  choose, keys_with, leave_at, open_game, open_household, remove, rename, set_out_knowing_glow,
  walk_home, walkers_listed,
}
import ./rules/samples { household_of, walk_p, walk_q }

with test_tabs

const unsaved_notice = "Your changes couldn't be saved on this device."

// It was finished after walk P.
fn late_text(borrower: Int, finished: Walk) -> Text {
  arrival = Arrival { ..household_of([("Ana", [walk_p])]).arrival(0, finished), borrower }
  json.fill(`{"turn":1,"late":?}`, arrival)
}

test "an unsaved walk follows another tab's save, and its notice goes" {
  set_time_limit(120s)
  (hers, his) = (open_household([("Ana", []), ("Ben", [])]), open_game())
  hers.set_storage_full(true)
  walk_home(hers)
  hers.set_storage_full(false)
  expect hers.is_visible(unsaved_notice)
  rename(his, "Ben", "Bo")
  wait(5s)
  expect not hers.is_visible(unsaved_notice)
  hers.close()
  expect his.texts(css(".choice")) == ["Ana 1 walk", "Bo 0 walks"]
  his.reload()
  expect walkers_listed(his) == ["Ana 1 walk", "Bo 0 walks"]
}

test "a late walk counts once, before, while and after it moves into the household" {
  tab = open_household([("Ana", each([walk_p][..], [walk_p, walk_q][..])), ("Ben", [])])
  tab.store(:local, "notebook.late.1", late_text(0, walk_q))
  expect walkers_listed(tab) == ["Ana 2 walks", "Ben 0 walks"]
  rename(tab, "Ben", "Bo")
  expect keys_with(tab, "level").all(name => name == "notebook")
  expect tab.stored(:local, "notebook")
    == json.encode(household_of([("Ana", [walk_p, walk_q]), ("Bo", [])]))
}

test "a walk that's saved late just as its borrower is removed is deleted" {
  tab = open_household([("Ana", []), ("Ben", [])])
  remove(tab, "Ben")
  tab.store(:local, "notebook.late.1", late_text(1, walk_q))
  expect walkers_listed(tab) == ["Ana 0 walks"] and keys_with(tab, "level") == []
}

test "a removal takes her late walks and any that can't be read, and keeps the others" {
  tab = open_household([("Ana", []), ("Ben", [])])
  tab.store(:local, "notebook.late.1", late_text(0, walk_p))
  tab.store(:local, "notebook.late.2", late_text(1, walk_q))
  tab.store(:local, "notebook.late.3", late_text(1, walk_q).first_bytes(300))
  remove(tab, "Ben")
  expect walkers_listed(tab) == ["Ana 1 walk"] and keys_with(tab, `"level":58`) == []
}

test "late walks are erased too, even one that can't be read" {
  tab = open_household([("Ana", [])])
  tab.store(:local, "notebook.late.1", late_text(0, walk_q))
  tab.store(:local, "notebook.late.2", late_text(0, walk_p).first_bytes(300))
  tab.set_storage_full(each(false, true))
  for button in ["Your last walk", "Erase everyone", "Erase"] { tab.click(button) }
  expect walkers_listed(tab) == ["Me 0 walks"] and keys_with(tab, "level") == []
}

test "a choice that can't be saved has the notice too, until it's dismissed" {
  tab = open_household([("Ana", []), ("Ben", [])])
  tab.set_storage_full(true)
  choose(tab, "Ben")
  expect tab.is_visible(unsaved_notice)
  tab.click("Dismiss")
  expect not tab.is_visible(unsaved_notice)
}

test "a walk that's saved late goes before one that she finished after it" {
  set_time_limit(600s)
  (first, second) = (open_household([("Ana", [])]), open_game())
  first.set_storage_full(true)
  leave_at(first, set_out_knowing_glow(first) + 10, times: 11)
  first.set_storage_full(false)
  leave_at(second, set_out_knowing_glow(second) + 2, times: 11)
  wait(5s)
  expect walkers_listed(open_game()) == ["Ana 2 walks"]
  first.reload()
  first.click("Your last walk")
  expect first.texts(css(".stats dd"))[0] == "2.0" and first.is_visible("Your best walk yet")
}
