import test_tabs { BrowserTab, css }
import ../player { accept, heading, open_game, set_out }
import ../rules/samples { walk_of, walk_p_misremembered, walk_pushed_by }

with test_tabs

// She remembers this one 2 levels too bright. Her pushes are −10 and −6 in the alley, +8 and −8 in
// the doorway, and then −5, +5, −3 and +3.
const first = walk_of(50, [52, 42, 60, 47, 57, 52, 49, 55, 46, 44, 52])

fn rows(tab: BrowserTab) -> List<Text> { tab.texts(css(".notebook tbody tr")) }

test "the notebook has each background's push, and the next walk goes where it says" {
  tab = open_game(walks: [first])
  tab.click("Your last walk")
  expect rows(tab) == [
    "Dark alley 2 −8.0 ± 11.5 Perhaps brighter, but it could be chance",
    "Lit doorway 2 0.0 ± 24.7 Can’t tell yet",
    "Dark awning stripe 1 −5.0 ± 20.0 Can’t tell yet",
    "Pale awning stripe 1 +5.0 ± 20.0 Can’t tell yet",
    "Shadowed tile 1 −3.0 ± 20.0 Can’t tell yet",
    "Lamplit tile 1 +3.0 ± 20.0 Can’t tell yet",
  ]

  // The widest interval reaches 25 levels, which is drawn 47% from the middle.
  expect tab.attribute(css(".notebook tr:first-child circle"), "cx") == "35.0%"
  expect tab.attribute(css(".notebook tr:nth-child(4) .margin"), "x2") == "97.0%"
  expect tab.attribute(css(".notebook tr:nth-child(4) .margin"), "x1") == "21.8%"
  expect tab.has_text(css(".next"), "will be the lit doorway, whose")

  set_out(tab, start: "Walk again")
  accept(tab)
  expect heading(tab) == "Stop 2 of 11: Lit doorway"
}

test "every kind that ties for least certain is named as the next walk's" {
  tab = open_game(walks: [walk_p_misremembered])
  tab.click("Your last walk")
  expect tab.texts(css(".notebook > :last-child")) == [
    "Your next walk’s first scenery will be the dark awning stripe, the pale awning stripe, the shadowed tile or the lamplit tile, whose effect on you is least certain.",
  ]
}

test "the heading Push sorts the rows by their pushes, and then the other way" {
  tab = open_game(walks: [walk_p_misremembered])
  tab.resize(1280, 800)
  tab.click("Your last walk")
  rising: List<Text> = [
    "Dark alley 2 −8.0",
    "Dark awning stripe 1 −3.0",
    "Shadowed tile 1 −2.0",
    "Lamplit tile 1 +2.0",
    "Pale awning stripe 1 +4.0",
    "Lit doorway 2 +12.0",
  ]
  for order in [rising, rising.reversed()] {
    tab.click(css(".notebook th button", text: "Push"))
    expect rows(tab).map(row => Text(row.cut_text(" ±").0)) == order
  }
}

test "the notebook adds up several walks" {
  second = walk_of(40, [40, 54, 54, 54, 54, 40, 54, 54, 54, 54, 40], route: [:pale_stripe])
  tab = open_game(walks: [first, second])
  tab.click("Your last walk")
  expect tab.is_visible("Your eyes, after 2 walks") and tab.texts(css(".captions b"))[0] == "40"
  expect rows(tab)[3] == "Pale awning stripe 9 +13.0 ± 4.4 It looks dimmer, so you fan it"
}

test "each verdict is worded, beside the push and the ± that it goes by" {
  (pushes, expected) = each(
    ([-7, -7, -7][..], "−7.0 ± 6.7 It looks brighter, so you shade it"),
    ([-6, -6, -6][..], "−6.0 ± 6.7 Perhaps brighter, but it could be chance"),
    ([5, 5, 5, 5][..], "+5.0 ± 5.0 Perhaps dimmer, but it could be chance"),
    ([6, 6, 6, 6][..], "+6.0 ± 5.0 It looks dimmer, so you fan it"),
    ([-30][..], "−30.0 ± 20.0 Can’t tell yet"),
    ([-20, -20][..], "−20.0 ± 10.0 Perhaps brighter, but it could be chance"),
    ([5, 5][..], "+5.0 ± 10.0 Can’t tell yet"),
    ([6, 6][..], "+6.0 ± 10.0 Perhaps dimmer, but it could be chance"),
  )
  tab = open_game(walks: [walk_pushed_by(:alley, pushes)])
  tab.click("Your last walk")
  expect rows(tab)[0] == "Dark alley {pushes.size} {expected}"

  // Only a firm verdict is in bold, with an icon.
  marks = if expected.contains("It looks") { 1 } else { 0 }
  expect tab.count(css(".notebook td strong")) == marks
  expect tab.count(css(".notebook td strong svg")) == marks
  expect tab.has_text(css(".notebook"), "hints often vanish with more walks")
}
