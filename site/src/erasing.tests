// Erasing everyone, whatever is stored, and with other tabs open.
import test_tabs { css }
import ./player {
  accept, all_lost, go, keys_with_walks, notices, open_game, open_household, open_walkers,
  open_with_saved, reach_stop, set_out, start_over, two_lost, uncounted, walk_home, walkers_listed,
}
import ./rules/samples {
  cut_off, late_text, notebook_text, nth_entry, two_of_four_damaged, walk_p, walk_q,
}

with test_tabs

test "everyone is erased only after a yes" {
  tab = open_game(walks: [walk_p])
  tab.click("Your last walk")
  tab.click("Erase everyone")
  tab.press("escape")
  expect tab.is_visible("Your eyes, after 1 walk")
  tab.click("Erase everyone")
  tab.click("Erase")
  tab.reload()
  expect tab.is_visible("Borrow a coal") and not tab.is_visible("Your last walk")
}

test "erasing removes the copy that an earlier version left, and declining removes nothing" {
  older = notebook_text([nth_entry(9)])
  tab = open_with_saved(two_of_four_damaged())
  tab.store(:local, "notebook.unread", older)
  tab.click("Your last walk")
  tab.click("Erase everyone")
  tab.click("Cancel")
  expect tab.stored(:local, "notebook") == two_of_four_damaged()
  expect tab.stored(:local, "notebook.unread") == older and notices(tab) == [two_lost]

  tab.click("Erase everyone")
  tab.click("Erase")
  expect keys_with_walks(tab) == [] and notices(tab) == []
  tab.reload()
  expect tab.is_visible("Borrow a coal") and not tab.is_visible("Your last walk")
  expect notices(tab) == []
}

test "whatever the browser holds when she erases, it keeps no walk, and loses nothing else" {
  set_time_limit(300s)
  sound = notebook_text([nth_entry(1)])
  from_newer_version = sound.replace(`"target"`, `"weather":"rain","target"`)
  saved = each(sound, two_of_four_damaged(), cut_off(), from_newer_version)
  tab = open_with_saved(sound)
  tab.set_frame_rate(1)
  tab.click("Your last walk")
  tab.store(:local, "notebook", saved, is_heard: each(true, false))
  tab.store(:local, "notebooks", "another page’s")
  if each(false, true) {
    for key in ["notebook.unread", "notebook.replaced"] { tab.store(:local, key, sound) }
  }

  tab.set_storage_full(each(false, true))
  tab.click("Erase everyone")
  tab.click("Erase")
  expect keys_with_walks(tab) == [] and tab.stored(:local, "notebooks") == "another page’s"
  expect notices(tab) == [] and not tab.is_visible("Your last walk")
  tab.reload()
  expect keys_with_walks(tab) == [] and notices(tab) == []
}

test "an unreadable notebook can be erased from the first screen" {
  tab = open_with_saved(cut_off())
  expect notices(tab) == [all_lost]
  open_walkers(tab)
  for button in ["Erase everyone", "Erase"] { tab.click(button) }
  expect keys_with_walks(tab) == []
  tab.reload()
  expect walkers_listed(tab) == ["Me 0 walks"] and notices(tab) == []
}

test "a walk that couldn't be saved is erased too, and doesn't come back with the next" {
  set_time_limit(180s)
  tab = if each(false, true) { open_with_saved(cut_off()) } else { open_game() }
  tab.set_storage_full(true)
  walk_home(tab)
  for button in ["Line them up", "Erase everyone", "Erase"] { tab.click(button) }
  expect keys_with_walks(tab) == [] and notices(tab) == [] and not tab.is_visible("Your last walk")
  tab.set_storage_full(false)
  walk_home(tab)
  tab.click("Line them up")
  expect tab.is_visible("Your eyes, after 1 walk")
}

test "late walks are erased too, even one that can't be read" {
  tab = open_household([("Ana", [])])
  tab.store(:local, "notebook.late.1", late_text(0, walk_q))
  tab.store(:local, "notebook.late.2", late_text(0, walk_p).first_bytes(300))
  tab.set_storage_full(each(false, true))
  for button in ["Your last walk", "Erase everyone", "Erase"] { tab.click(button) }
  expect walkers_listed(tab) == ["Me 0 walks"] and keys_with_walks(tab) == []
}

test "the doorstep gives way to the first screen if the saved text is cleared" {
  tab = open_game(walks: [walk_p])
  tab.click("Your last walk")
  tab.store(:local, "notebook", none)
  expect tab.is_visible("Borrow a coal") and not tab.is_visible("Your last walk")
}

test "erased walks aren't brought back by another tab, whose last save had failed" {
  set_time_limit(180s)
  (eraser, other) = (open_game(walks: [walk_p]), open_game())
  eraser.click("Your last walk")
  other.set_storage_full(true)
  walk_home(other)
  other.click("Line them up")
  expect other.is_visible("Your eyes, after 2 walks")

  eraser.click("Erase everyone")
  eraser.click("Erase")
  other.set_storage_full(false)
  walk_home(other)
  other.click("Line them up")
  expect other.texts(css(".notebook h3")) == ["Your eyes, after 1 walk"]
}

test "a walk that's under way when another tab erases everyone isn't the fresh Me's" {
  set_time_limit(120s)
  (eraser, other) = (open_game(walks: [walk_p]), open_game())
  set_out(other)
  eraser.set_storage_full(each(false, true))
  for button in ["Your last walk", "Erase everyone", "Erase"] { eraser.click(button) }
  other.press("enter")
  expect other.is_visible(uncounted)
  expect other.is_visible("Borrow a coal") and not other.is_visible("Your last walk")
  expect notices(eraser) == []
  go(other, "Borrow a coal")
  start_over(other)
  expect notices(other) == []
}

test "a tab that was frozen through an erasing that left nothing saved finds out at the door" {
  set_time_limit(180s)
  tab = open_household([("Me", [walk_p]), ("Ana", [walk_q]), ("Ben", [walk_p, walk_p])])
  tab.set_frame_rate(1)
  reach_stop(tab, 11)
  tab.store(:local, "notebook", none, is_heard: false)
  accept(tab)
  expect notices(tab) == [uncounted] and keys_with_walks(tab) == []
  expect walkers_listed(tab) == ["Me 0 walks"]
}
