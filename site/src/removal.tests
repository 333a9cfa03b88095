// Removing a walker, with other tabs open and with storage that fails.
import json
import test_tabs { BrowserTab, css }
import ./player {
  accept, add_walker, all_lost, choose, keys_with, keys_with_walks, notices, open_game,
  open_household, open_walkers, open_with_saved, reach_stop, refusals, remove, uncounted, walk_home,
  walkers_listed, who,
}
import ./rules/samples { cut_off, late_text, nth_entry, one_of_anas_damaged, walk_p, walk_q }

with test_tabs

fn open_three() -> BrowserTab {
  tab = open_household([("Me", [walk_p]), ("Ana", [walk_q]), ("Ben", [walk_p, walk_p])])
  tab.set_frame_rate(1)
  tab
}

// Ana's is the only walk Q.
fn is_ana_kept(tab: BrowserTab) -> Bool {
  keys_with(tab, "Ana") != [] or keys_with(tab, json.encode(walk_q)) != []
}

test "a removed walker's walk isn't counted, even for a new one with her name" {
  set_time_limit(120s)
  first = open_three()
  choose(first, "Ana")
  reach_stop(first, 4)
  second = open_game()
  remove(second, "Ana")
  expect not is_ana_kept(second) and who(second) == "Me" and notices(second) == []
  add_walker(second, "Ana")

  for _ in 0..8 { first.press("enter") }
  expect notices(first) == [uncounted] and who(first) == "Me"
  first.reload()
  expect walkers_listed(first) == ["Me 1 walk", "Ben 2 walks", "Ana 0 walks"]
}

test "a tab that was frozen through her removal finds out at the door" {
  set_time_limit(180s)
  remover = open_three()
  remove(remover, "Ana")
  without_her = remover.stored(:local, "notebook")
  remover.close()

  tab = open_three()
  choose(tab, "Ana")
  reach_stop(tab, 11)
  tab.store(:local, "notebook", without_her, is_heard: false)
  accept(tab)
  expect notices(tab) == [uncounted] and not is_ana_kept(tab)
  expect walkers_listed(tab) == ["Me 1 walk", "Ben 2 walks"]
}

test "a tab that shows her results moves on when she's removed, and no other does" {
  (hers, his) = (open_three(), open_game())
  for (tab, name) in [(hers, "Ana"), (his, "Ben")] {
    choose(tab, name)
    tab.click("Your last walk")
  }

  remove(his, "Ana")
  expect who(hers) == "Me" and hers.is_visible("Borrow a coal") and notices(hers) == []
  expect who(his) == "Ben" and his.is_visible("Your eyes, after 2 walks")
}

test "removing the only walker leaves a fresh Me, who doesn't get the old one's walk" {
  walking = open_game(walks: [walk_p])
  reach_stop(walking, 1)
  remover = open_game()
  remove(remover, "Me")
  expect notices(walking) == [uncounted] and keys_with_walks(remover) == []
  expect walkers_listed(walking) == ["Me 0 walks"]
}

test "a tab whose save had failed follows a removal, and keeps anyone else's unsaved walk" {
  set_time_limit(180s)
  (name, left) = each(("Ben", "Ben 3 walks"), ("Ana", "Ben 2 walks"))
  failed = open_three()
  remover = open_game()
  choose(failed, name)
  failed.set_storage_full(true)
  walk_home(failed)
  failed.set_storage_full(false)
  remove(remover, "Ana")
  failed.reload()
  expect walkers_listed(failed) == ["Me 1 walk", left] and not is_ana_kept(failed)
}

test "if the browser won't save a removal, the page says so, and nobody loses a walk" {
  tab = open_three()
  saved = tab.stored(:local, "notebook")
  tab.set_storage_full(true)
  open_walkers(tab)
  for button in ["Remove Ana", "Remove"] { tab.click(button) }
  expect refusals(tab) == ["This browser wouldn’t save that, so nothing was changed."]
  expect tab.count(css(".choice")) == 3 and tab.stored(:local, "notebook") == saved
}

test "a name that was typed here is kept nowhere once she's removed" {
  tab = open_game()
  add_walker(tab, "Ana")
  expect is_ana_kept(tab)
  remove(tab, "Ana")
  tab.reload()
  expect not is_ana_kept(tab) and who(tab) == "Me"
}

test "a tab moves on each time that its walker is removed, and a fresh page does too" {
  tab = open_three()
  choose(tab, "Ben")
  for (name, next) in [("Ben", "Me"), ("Me", "Ana")] {
    tab.click("Your last walk")
    remove(tab, name)
    expect who(tab) == next and tab.is_visible("Borrow a coal")
  }

  tab.reload()
  expect who(tab) == "Ana"
}

// One of Ana's walks was damaged, so saving Ben's third has set the old text aside. She's chosen.
fn open_with_text_set_aside() -> BrowserTab {
  tab = open_with_saved(one_of_anas_damaged())
  choose(tab, "Ben")
  walk_home(tab)
  tab.reload()
  choose(tab, "Ana")
  tab
}

test "the question counts only her sound walks, and declining it removes nothing" {
  set_time_limit(120s)
  tab = open_with_text_set_aside()
  before = keys_with(tab, "Ana").map(key => tab.stored(:local, key))
  open_walkers(tab)
  tab.click("Remove Ana")
  expect tab.has_text(css("dialog.confirm"), "Ana has 2 walks.")
  for button in ["Cancel", "Close"] { tab.click(button) }
  expect not before.is_empty()
    and keys_with(tab, "Ana").map(key => tab.stored(:local, key)) == before
}

test "the text that was set aside leaves the browser with her, and another's walks stay" {
  set_time_limit(120s)
  tab = open_with_text_set_aside()
  remove(tab, "Ana")
  expect keys_with(tab, "Ana") == [] and walkers_listed(tab) == ["Ben 3 walks"]
  expect keys_with_walks(tab).all(key => key == "notebook")
  saved = tab.stored(:local, "notebook") else panic("Ben is saved")
  expect saved.split_text("target").list().size == 4
    and [4, 5].all(number => saved.contains(nth_entry(number)))
}

test "an unreadable notebook goes when Me is removed from the first screen" {
  tab = open_with_saved(cut_off())
  expect notices(tab) == [all_lost]
  open_walkers(tab)
  for button in ["Remove Me", "Remove"] { tab.click(button) }
  expect keys_with_walks(tab) == []
  tab.reload()
  expect walkers_listed(tab) == ["Me 0 walks"] and notices(tab) == []
}

test "a removal takes her late walks and any that can't be read, and keeps the others" {
  tab = open_household([("Ana", []), ("Ben", [])])
  tab.store(:local, "notebook.late.1", late_text(0, walk_p))
  tab.store(:local, "notebook.late.2", late_text(1, walk_q))
  tab.store(:local, "notebook.late.3", late_text(1, walk_q).first_bytes(300))
  remove(tab, "Ben")
  expect walkers_listed(tab) == ["Ana 1 walk"] and keys_with(tab, `"level":58`) == []
}

test "a walk that's saved late just as its borrower is removed is deleted" {
  tab = open_household([("Ana", []), ("Ben", [])])
  remove(tab, "Ben")
  tab.store(:local, "notebook.late.1", late_text(1, walk_q))
  expect walkers_listed(tab) == ["Ana 0 walks"] and keys_with_walks(tab) == []
}
