import json
import test_tabs { BrowserTab, css, wait }
import ../player {
  accept, buttons_home, go, heading, open_game, reach_stop, set_out, start_over, walk_home,
}
import ../rules/samples { walk_of, walk_p_misremembered, walk_pushed_by }

with test_tabs

// She remembers this one 2 levels too bright. Her pushes are −10 and −6 in the alley, +8 and −8 in
// the doorway, and then −5, +5, −3 and +3.
const first = walk_of(50, [52, 42, 60, 47, 57, 52, 49, 55, 46, 44, 52])

fn rows(tab: BrowserTab) -> List<Text> { tab.texts(css(".notebook tbody tr")) }

test "the notebook has each background's push, and the next walk goes where it says" {
  tab = open_game(walks: [first])
  tab.click("Your last walk")
  expect rows(tab) == [
    "Dark alley 2 −8.0 ± 11.5 Perhaps brighter, but it could be chance",
    "Lit doorway 2 0.0 ± 24.7 Can’t tell yet",
    "Dark awning stripe 1 −5.0 ± 20.0 Can’t tell yet",
    "Pale awning stripe 1 +5.0 ± 20.0 Can’t tell yet",
    "Shadowed tile 1 −3.0 ± 20.0 Can’t tell yet",
    "Lamplit tile 1 +3.0 ± 20.0 Can’t tell yet",
  ]

  // The widest interval reaches 25 levels, which is drawn 47% from the middle.
  expect tab.attribute(css(".notebook tr:first-child circle"), "cx") == "35.0%"
  expect tab.attribute(css(".notebook tr:nth-child(4) .margin"), "x2") == "97.0%"
  expect tab.attribute(css(".notebook tr:nth-child(4) .margin"), "x1") == "21.8%"
  expect tab.has_text(css(".next"), "will be the lit doorway, whose")

  set_out(tab, start: "Walk again")
  accept(tab)
  expect heading(tab) == "Stop 2 of 11: Lit doorway"
}

test "every kind that ties for least certain is named as the next walk's" {
  tab = open_game(walks: [walk_p_misremembered])
  tab.click("Your last walk")
  expect tab.texts(css(".notebook > :last-child")) == [
    "Your next walk’s first scenery will be the dark awning stripe, the pale awning stripe, the shadowed tile or the lamplit tile, whose effect on you is least certain.",
  ]
}

test "the heading Push sorts the rows by their pushes, and then the other way" {
  tab = open_game(walks: [walk_p_misremembered])
  tab.resize(1280, 800)
  tab.click("Your last walk")
  rising: List<Text> = [
    "Dark alley 2 −8.0",
    "Dark awning stripe 1 −3.0",
    "Shadowed tile 1 −2.0",
    "Lamplit tile 1 +2.0",
    "Pale awning stripe 1 +4.0",
    "Lit doorway 2 +12.0",
  ]
  for order in [rising, rising.reversed()] {
    tab.click(css(".notebook th button", text: "Push"))
    expect rows(tab).map(row => Text(row.cut_text(" ±").0)) == order
  }
}

test "the notebook adds up several walks" {
  second = walk_of(40, [40, 54, 54, 54, 54, 40, 54, 54, 54, 54, 40], route: [:pale_stripe])
  tab = open_game(walks: [first, second])
  tab.click("Your last walk")
  expect tab.is_visible("Your eyes, after 2 walks") and tab.texts(css(".captions b"))[0] == "40"
  expect rows(tab)[3] == "Pale awning stripe 9 +13.0 ± 4.4 It looks dimmer, so you fan it"
}

test "each verdict is worded, beside the push and the ± that it goes by" {
  (pushes, expected) = each(
    ([-7, -7, -7][..], "−7.0 ± 6.7 It looks brighter, so you shade it"),
    ([-6, -6, -6][..], "−6.0 ± 6.7 Perhaps brighter, but it could be chance"),
    ([5, 5, 5, 5][..], "+5.0 ± 5.0 Perhaps dimmer, but it could be chance"),
    ([6, 6, 6, 6][..], "+6.0 ± 5.0 It looks dimmer, so you fan it"),
    ([-30][..], "−30.0 ± 20.0 Can’t tell yet"),
    ([-20, -20][..], "−20.0 ± 10.0 Perhaps brighter, but it could be chance"),
    ([5, 5][..], "+5.0 ± 10.0 Can’t tell yet"),
    ([6, 6][..], "+6.0 ± 10.0 Perhaps dimmer, but it could be chance"),
  )
  tab = open_game(walks: [walk_pushed_by(:alley, pushes)])
  tab.click("Your last walk")
  expect rows(tab)[0] == "Dark alley {pushes.size} {expected}"

  // Only a firm verdict is in bold, with an icon.
  marks = if expected.contains("It looks") { 1 } else { 0 }
  expect tab.count(css(".notebook td strong")) == marks
  expect tab.count(css(".notebook td strong svg")) == marks
  expect tab.has_text(css(".notebook"), "hints often vanish with more walks")
}

test "a walk is saved once, as soon as its last stop is accepted" {
  set_time_limit(120s)
  tab = open_game(walks: [first])
  walk_home(tab)
  tab.reload()
  tab.click("Your last walk")
  expect tab.is_visible("Your eyes, after 2 walks")
}

test "two tabs that walk at the same time both have their walks kept" {
  set_time_limit(180s)
  tabs = [open_game(), open_game()]
  for tab in tabs { tab.set_frame_rate(1) }
  for step in buttons_home + ["Line them up"] {
    for tab in tabs { tab.click(step) }
    wait(2s)
  }

  for tab in tabs { expect tab.is_visible("Your eyes, after 2 walks") }
}

test "a walk doesn't overwrite one that was saved while this tab was frozen" {
  set_time_limit(120s)
  tab = open_game()
  tab.store(:local, "notebook", "\{\"walks\":{json.encode([first])}}", is_heard: false)
  walk_home(tab)
  tab.click("Line them up")
  expect tab.is_visible("Your eyes, after 2 walks")
}

test "a walk that's left unfinished isn't saved" {
  tab = open_game()
  reach_stop(tab, 2)
  tab.reload()
  expect tab.is_visible("Borrow a coal") and not tab.is_visible("Your last walk")
}

test "everyone is erased only after a yes" {
  tab = open_game(walks: [first])
  tab.click("Your last walk")
  tab.click("Erase everyone")
  tab.press("escape")
  expect tab.is_visible("Your eyes, after 1 walk")
  tab.click("Erase everyone")
  tab.click("Erase")
  tab.reload()
  expect tab.is_visible("Borrow a coal") and not tab.is_visible("Your last walk")
}

test "the doorstep gives way to the first screen if the saved text is cleared" {
  tab = open_game(walks: [first])
  tab.click("Your last walk")
  tab.store(:local, "notebook", none)
  expect tab.is_visible("Borrow a coal") and not tab.is_visible("Your last walk")
}

test "a damaged notebook doesn't stop the game" {
  tab = open_game()
  tab.store(:local, "notebook", `{"walks":[{"target":50,"stops":[]}]}`)
  tab.reload()
  expect not tab.is_visible("Your last walk")
  go(tab, "Borrow a coal")
  expect heading(tab) == "Study this glow."
}

test "if the walk can't be saved, she still sees it, and it still counts for now" {
  set_time_limit(120s)
  tab = open_game()
  tab.set_storage_full(true)
  walk_home(tab)
  tab.click("Line them up")
  expect tab.count(css(".captions li")) == 12 and tab.is_visible("Your eyes, after 1 walk")
  tab.hide()
  tab.show()
  expect tab.is_visible("Your eyes, after 1 walk")
}

test "erased walks aren't brought back by another tab, whose last save had failed" {
  set_time_limit(180s)
  (eraser, other) = (open_game(walks: [first]), open_game())
  eraser.click("Your last walk")
  other.set_storage_full(true)
  walk_home(other)
  other.click("Line them up")
  expect other.is_visible("Your eyes, after 2 walks")

  eraser.click("Erase everyone")
  eraser.click("Erase")
  other.set_storage_full(false)
  walk_home(other)
  other.click("Line them up")
  expect other.texts(css(".notebook h3")) == ["Your eyes, after 1 walk"]
}

test "a walk that's under way when another tab erases everyone isn't the fresh Me's" {
  set_time_limit(120s)
  (eraser, other) = (open_game(walks: [first]), open_game())
  set_out(other)
  eraser.set_storage_full(each(false, true))
  for button in ["Your last walk", "Erase everyone", "Erase"] { eraser.click(button) }
  other.press("enter")
  expect other.is_visible("This walker was removed, so the walk isn’t counted.")
  expect other.is_visible("Borrow a coal") and not other.is_visible("Your last walk")
  expect eraser.count(css(".damage")) == 0
  go(other, "Borrow a coal")
  start_over(other)
  expect other.count(css(".damage")) == 0
}
