import test_tabs { BrowserTab, css }
import ../player {
  accept, add_walker, background_name, choose, go, open_game, open_household, refusals, rename,
  walk_home, walkers_listed, who,
}
import ../rules/samples { walk_p, walk_p_misremembered, walk_q }
import ../rules/walk { Walk }

with test_tabs

fn rows(tab: BrowserTab) -> List<Text> { tab.texts(css(".notebook tbody tr")) }

// Walks on from the lender's to the results, and gives each stop's background.
fn backgrounds_met(tab: BrowserTab) -> List<Text> {
  var met = List<Text>()
  go(tab, "I’ll remember it")
  for _ in 0..11 {
    met.push(background_name(tab))
    expect tab.count(css(".walker-bar")) == 0
    accept(tab)
  }

  expect tab.count(css(".walker-bar")) == 0
  tab.click("Line them up")
  met
}

test "an older notebook is Me's, and Ben's walk doesn't touch it" {
  set_time_limit(180s)
  tab = open_game(walks: [walk_p, walk_p])
  tab.set_frame_rate(1)
  tab.click("Your last walk")
  mine = rows(tab)
  expect who(tab) == "Me"
  expect mine[0] == "Dark alley 4 −8.0 ± 5.0 It looks brighter, so you shade it"
  expect mine[1] == "Lit doorway 4 +12.0 ± 5.0 It looks dimmer, so you fan it"

  add_walker(tab, "Ben")
  expect who(tab) == "Ben" and not tab.is_visible("Your last walk")
  expect not tab.is_visible("Compare eyes")
  go(tab, "Borrow a coal")
  scenery = backgrounds_met(tab).filter(name => name != "Plain wall")
  expect Set.of(scenery[..6]).size == 6
  expect who(tab) == "Ben" and tab.is_visible("Your eyes, after 1 walk")
  expect tab.is_visible("Compare eyes") and not tab.is_visible("Your best walk yet")

  tab.reload()
  expect who(tab) == "Ben"
  choose(tab, "Me")
  tab.click("Your last walk")
  expect tab.is_visible("Your eyes, after 2 walks") and rows(tab) == mine
}

test "a name that breaks a rule is refused with the reason, and changes nothing" {
  set_time_limit(120s)
  tab = open_game()
  tab.set_frame_rate(1)
  add_walker(tab, "  Ana ")
  saved = tab.stored(:local, "notebook")
  for (name, why) in [
    ("ANA", "Another walker already has that name."),
    ("   ", "A name can’t be blank."),
    ("a".repeat(21)[..], "A name can have 20 characters at most."),
  ] {
    add_walker(tab, name)
    expect refusals(tab) == [why] and tab.stored(:local, "notebook") == saved
    tab.click("Close")
    expect who(tab) == "Ana"
  }

  for name in ["é".repeat(20), "🔥".repeat(20), "<b>Al</b>"] {
    add_walker(tab, name)
    expect who(tab) == name
  }

  expect walkers_listed(tab)[..2] == ["Me 0 walks", "Ana 0 walks"]
}

test "a 31st walker is refused" {
  names = List.filled_by(29, at => "Pupil {at}")
  tab = open_household(names.map(name => (name[..], List<Walk>())))
  add_walker(tab, "Thirtieth")
  add_walker(tab, "Late")
  expect refusals(tab) == ["There can be 30 walkers at most."] and tab.count(css(".choice")) == 30
}

test "she keeps her walks when she's renamed, and can't take another's name" {
  tab = open_household([("Me", []), ("Ana", [walk_p, walk_q])])
  rename(tab, "Ana", "ANA")
  expect tab.is_focused("Rename ANA")
  tab.click("Close")
  rename(tab, "ANA", "me")
  expect refusals(tab) == ["Another walker already has that name."]
  tab.reload()
  expect walkers_listed(tab) == ["Me 0 walks", "ANA 2 walks"] and who(tab) == "Me"
}

test "canceling a refused renaming clears the reason, and changes nothing" {
  tab = open_household([("Ana", [walk_p_misremembered])])
  saved = tab.stored(:local, "notebook")
  rename(tab, "Ana", "   ")
  expect refusals(tab) == ["A name can’t be blank."]
  tab.click("Cancel")
  expect refusals(tab) == [] and tab.texts(css(".choice")) == ["Ana 1 walk"]
  expect tab.is_focused("Rename Ana") and tab.stored(:local, "notebook") == saved
}

test "a walk is its borrower's, whatever another tab renames, chooses or saves" {
  set_time_limit(240s)
  first = open_household([("Ana", [walk_p, walk_p]), ("Ben", [])])
  first.set_frame_rate(1)
  go(first, "Borrow a coal")
  second = open_game()
  rename(second, "Ana", "Anna")
  second.click("Choose Ben")
  walk_home(second)
  second.click("Line them up")
  second.set_frame_rate(1)

  _ = backgrounds_met(first)
  expect who(first) == "Anna" and first.is_visible("Your eyes, after 3 walks")
  expect who(second) == "Ben" and second.is_visible("Your eyes, after 1 walk")
  first.reload()
  expect who(first) == "Ben" and walkers_listed(first) == ["Anna 3 walks", "Ben 1 walk"]
}

test "choosing another leads to her first screen, and choosing the same one doesn't" {
  tab = open_household([("Ana", [walk_p]), ("Ben", [walk_q])])
  tab.click("Your last walk")
  choose(tab, "Ana")
  expect tab.is_visible("Walk again")
  choose(tab, "Ben")
  expect tab.is_visible("Borrow a coal")
  tab.click("Your last walk")
  expect tab.texts(css(".captions b"))[2] == "58"
}
