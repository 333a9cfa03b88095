import json
import test_tabs { BrowserTab, css }
import ../player { background_name, choose, open_household, ranking, reach_stop, start_over }
import ../rules/background { kinds }
import ../rules/samples { household_of, walk_missing_by, walk_p, walk_pushed_by, walk_q }

with test_tabs

fn cells(tab: BrowserTab, row: Int) -> List<Text> {
  tab.texts(css(".eyes tbody tr:nth-child({row}) .finding"))
}

fn first_scenery(tab: BrowserTab) -> Text {
  reach_stop(tab, 2)
  name = background_name(tab)
  start_over(tab)
  name
}

test "each walker who has finished a walk is listed, with her own figures" {
  set_time_limit(120s)
  tab = open_household([("Me", [walk_p, walk_p]), ("Ben", [walk_q]), ("Dee", [])])
  tab.set_frame_rate(1)
  expect ranking(tab) == ["1 Ben 1 1.5", "2 Me 2 4.6"]
  tab.click("Compare eyes")
  expect tab.texts(css(".eyes bdi")) == ["Ben", "Me"]
  expect cells(tab, 1)[0] == "0.0 ± 24.7 Can’t tell yet"
  expect cells(tab, 2) == [
    "−8.0 ± 5.0 It looks brighter",
    "+12.0 ± 5.0 It looks dimmer",
    "−3.0 ± 10.0 Can’t tell yet",
    "+4.0 ± 10.0 Can’t tell yet",
    "−2.0 ± 10.0 Can’t tell yet",
    "+2.0 ± 10.0 Can’t tell yet",
  ]
  expect tab.count(css(".eyes .firm")) == 2
  tab.click("Close")

  mine = first_scenery(tab)
  expect mine.ends_with("stripe") or mine.ends_with("tile")
  choose(tab, "Ben")
  expect first_scenery(tab) == "Dark alley"
}

test "ranks and best walks are judged without rounding, and ties share a rank" {
  (hers, is_best, expected) = each<(List<Int>, Bool, List<Text>)>(
    ([28], false, ["1 Ben 1 2.5", "1 Cy 1 2.5", "3 Ana 1 2.5"]),
    ([28, 28], false, ["1 Ben 1 2.5", "1 Cy 1 2.5", "3 Ana 2 2.5"]),
    ([28, 28, 26], true, ["1 Ana 3 2.4", "2 Ben 1 2.5", "2 Cy 1 2.5"]),
  )
  walks = hers.map(total => walk_missing_by(total))
  tab = open_household([
    ("Ana", walks),
    ("Ben", [walk_missing_by(27)]),
    ("Cy", [walk_missing_by(27)]),
  ])
  tab.click("Your last walk")
  expect tab.is_visible("Your best walk yet") == is_best and ranking(tab) == expected
}

test "all of a class of 30 are listed, and a kind that one hasn't met says so" {
  names = List.filled_by(30, at => "<b>{at}</b>")
  tab = open_household(names.map(name => (name[..], List.filled(1, walk_pushed_by(:alley, [-9])))))
  expect ranking(tab) == names.map(name => "1 {name} 1 0.8")
  tab.click("Compare eyes")
  expect cells(tab, 30)[..2] == ["−9.0 ± 20.0 Can’t tell yet", "Not met yet"]
}

// Whether all that match are between `top` and the bottom of the dialog.
fn is_shown_below(tab: BrowserTab, target: Str, top: F64) -> Bool {
  dialog = tab.bounding_box(css("dialog"))
  boxes = tab.bounding_boxes(target)
  not boxes.is_empty()
    and boxes.all(box => top <= box.y and box.y + box.height <= dialog.y + dialog.height)
}

test "at the last of 30 rows, Close and the backgrounds' names are in sight" {
  set_time_limit(120s)
  names = List.filled_by(30, at => "Pupil {at}")
  tab = open_household(names.map(name => (name[..], List.filled(2, walk_p))))
  tab.set_frame_rate(1)
  for (width, height) in [(1280, 800), (769, 400), (390, 844), (320, 256)] {
    tab.resize(width, height)
    tab.click("Compare eyes")
    tab.scroll_by(css("dialog"), 0.0, 50_000.0)
    bar = tab.bounding_box(css("dialog header"))
    expect is_shown_below(tab, "Close", tab.bounding_box(css("dialog")).y)
    expect is_shown_below(tab, css(".eyes tr:last-child td:last-child"), bar.y + bar.height)

    // In a narrower window each row is a card, which has the names in it.
    if width > 768 {
      expect tab.texts(css(".eyes thead th"))[1..] == kinds.map(kind => Text(kind.label))
      expect is_shown_below(tab, css(".eyes thead th"), bar.y + bar.height)
    }

    expect cells(tab, 30)[..2] == ["−8.0 ± 5.0 It looks brighter", "+12.0 ± 5.0 It looks dimmer"]
    tab.click("Close")
  }

  tab.click("Your last walk")
  expect tab.texts(css(".notebook .firm"))
    == ["It looks brighter, so you shade it", "It looks dimmer, so you fan it"]
}

test "an open comparison follows another tab's removal" {
  tab = open_household([("Ana", [walk_p]), ("Ben", [walk_p]), ("Cy", [walk_q])])
  tab.click("Compare eyes")
  tab.store(:local, "notebook", json.encode(household_of([("Ana", [walk_p])])))
  expect tab.texts(css(".ranking tbody tr")) == ["1 Ana 1 4.6"] and cells(tab, 1).size == 6
  tab.click("Close")
  expect not tab.is_visible("Compare eyes")
}
