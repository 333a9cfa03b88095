// Removing a walker, with other tabs open and with storage that fails.
import json
import test_tabs { BrowserTab, css }
import ./player {
  accept, add_walker, choose, keys_with, open_game, open_household, open_walkers, reach_stop,
  remove, walk_home, walkers_listed, who,
}
import ./rules/samples { walk_p, walk_q }

with test_tabs

const uncounted = "This walker was removed, so the walk isn’t counted."

fn open_three() -> BrowserTab {
  tab = open_household([("Me", [walk_p]), ("Ana", [walk_q]), ("Ben", [walk_p, walk_p])])
  tab.set_frame_rate(1)
  tab
}

// Ana's is the only walk Q.
fn is_ana_kept(tab: BrowserTab) -> Bool {
  keys_with(tab, "Ana") != [] or keys_with(tab, json.encode(walk_q)) != []
}

test "case 6: a removed walker's walk isn't counted, even for a new one with her name" {
  set_time_limit(120s)
  first = open_three()
  choose(first, "Ana")
  reach_stop(first, 4)
  second = open_game()
  remove(second, "Ana")
  expect not is_ana_kept(second) and who(second) == "Me" and second.count(css(".damage")) == 0
  add_walker(second, "Ana")

  for _ in 0..8 { first.press("enter") }
  expect first.texts(css(".damage")) == [uncounted] and who(first) == "Me"
  first.reload()
  expect walkers_listed(first) == ["Me 1 walk", "Ben 2 walks", "Ana 0 walks"]
}

test "a tab that was frozen through her removal finds out at the door" {
  set_time_limit(180s)
  remover = open_three()
  remove(remover, "Ana")
  without_her = remover.stored(:local, "notebook")
  remover.close()

  tab = open_three()
  choose(tab, "Ana")
  reach_stop(tab, 11)
  tab.store(:local, "notebook", without_her, is_heard: false)
  accept(tab)
  expect tab.texts(css(".damage")) == [uncounted] and not is_ana_kept(tab)
  expect walkers_listed(tab) == ["Me 1 walk", "Ben 2 walks"]
}

test "so does one that was frozen through an erasing that left nothing saved" {
  set_time_limit(180s)
  tab = open_three()
  reach_stop(tab, 11)
  tab.store(:local, "notebook", none, is_heard: false)
  accept(tab)
  expect tab.texts(css(".damage")) == [uncounted] and keys_with(tab, "level") == []
  expect walkers_listed(tab) == ["Me 0 walks"]
}

test "a tab that shows her results moves on when she's removed, and no other does" {
  (hers, his) = (open_three(), open_game())
  for (tab, name) in [(hers, "Ana"), (his, "Ben")] {
    choose(tab, name)
    tab.click("Your last walk")
  }

  remove(his, "Ana")
  expect who(hers) == "Me" and hers.is_visible("Borrow a coal") and hers.count(css(".damage")) == 0
  expect who(his) == "Ben" and his.is_visible("Your eyes, after 2 walks")
}

test "removing the only walker leaves a fresh Me, who doesn't get the old one's walk" {
  walking = open_game(walks: [walk_p])
  reach_stop(walking, 1)
  remover = open_game()
  remove(remover, "Me")
  expect walking.texts(css(".damage")) == [uncounted] and keys_with(remover, "level") == []
  expect walkers_listed(walking) == ["Me 0 walks"]
}

test "a tab whose save had failed follows a removal, and keeps anyone else's unsaved walk" {
  set_time_limit(180s)
  (name, left) = each(("Ben", "Ben 3 walks"), ("Ana", "Ben 2 walks"))
  failed = open_three()
  remover = open_game()
  choose(failed, name)
  failed.set_storage_full(true)
  walk_home(failed)
  failed.set_storage_full(false)
  remove(remover, "Ana")
  failed.reload()
  expect walkers_listed(failed) == ["Me 1 walk", left] and not is_ana_kept(failed)
}

test "if the browser won't save a removal, the page says so, and nobody loses a walk" {
  tab = open_three()
  saved = tab.stored(:local, "notebook")
  tab.set_storage_full(true)
  open_walkers(tab)
  for button in ["Remove Ana", "Remove"] { tab.click(button) }
  expect tab.texts(css(".refusal")) == ["This browser wouldn’t save that, so nothing was changed."]
  expect tab.count(css(".choice")) == 3 and tab.stored(:local, "notebook") == saved
}

test "a name that was typed here is kept nowhere once she's removed" {
  tab = open_game()
  add_walker(tab, "Ana")
  expect is_ana_kept(tab)
  remove(tab, "Ana")
  tab.reload()
  expect not is_ana_kept(tab) and who(tab) == "Me"
}

test "a tab moves on each time that its walker is removed, and a fresh page does too" {
  tab = open_three()
  choose(tab, "Ben")
  for (name, next) in [("Ben", "Me"), ("Me", "Ana")] {
    tab.click("Your last walk")
    remove(tab, name)
    expect who(tab) == next and tab.is_visible("Borrow a coal")
  }

  tab.reload()
  expect who(tab) == "Ana"
}
