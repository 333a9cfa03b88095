// The ember can only be judged while its whole picture and the buttons are in sight together.
import json
import random { Rng }
import test_tabs { BrowserTab, css, wait }
import ./player {
  buttons_home, go, open_at_first_stop, open_game, open_household, open_with_saved, set_out,
}
import ./rules/samples { notebook_text, walk_of, walk_p }

with test_tabs

fn is_in_sight(tab: BrowserTab, selector: Str, width: Int, height: Int) -> Bool {
  tab.bounding_boxes(css(selector)).all(box => {
    0.0 <= box.x <= F64(width) - box.width and 0.0 <= box.y <= F64(height) - box.height
  })
}

test "on a phone that's held sideways, the ember is still in sight when she reaches a stop" {
  tab = open_game()
  tab.resize(568, 320)
  set_out(tab)
  expect is_in_sight(tab, "canvas.street", 568, 320)
  expect is_in_sight(tab, ".buttons button", 568, 320)
}

// The smallest is a 1280 by 1024 screen at 400% zoom. Small windows are drawn as often as large.
fn any_window(edit rng: Rng) -> (Int, Int) {
  (320 + rng.below([400, 1600][rng.below(2)]), 256 + rng.below([320, 900][rng.below(2)]))
}

test "in any window, the picture, the heading and the buttons are in sight all the way home" {
  set_time_limit(300s)
  var rng = random.new(1)
  tab = open_game(walks: [walk_of(50, [50; 11])])
  tab.set_frame_rate(1)
  for button in buttons_home + ["Line them up"] {
    for (width, height) in List.filled_by(20, _ => any_window(edit rng)) + [(320, 256)] {
      tab.resize(width, height)
      expect is_in_sight(tab, "header button, canvas.street, h2, .buttons button", width, height)
      expect not tab.overflows_horizontally(css("html, .buttons button"))
    }

    go(tab, button)
  }
}

test "in any window, a notice of damage is in sight, with the picture and the buttons" {
  set_time_limit(120s)
  var rng = random.new(3)
  tab = open_with_saved(notebook_text(["7", "7", json.encode(walk_of(50, [50; 11]))]))
  tab.set_frame_rate(1)
  tightest = [(320, 256), (560, 256), (320, 540), (861, 540)]
  for (width, height) in List.filled_by(40, _ => any_window(edit rng)) + tightest {
    tab.resize(width, height)
    expect is_in_sight(
      tab,
      "header button, canvas.street, h2, .uncounted, .buttons button",
      width,
      height,
    )

    // The words can scroll, but the notice shows without that.
    (notice, words) = (tab.bounding_box(css(".uncounted")), tab.bounding_box(css(".prompt")))
    expect notice.y + notice.height <= words.y + words.height
  }
}

test "Back fits the tightest windows, and no button moves when it appears" {
  set_time_limit(120s)
  windows = [(320, 256), (400, 256), (560, 256), (320, 540), (861, 540), (1061, 540)]
  tab = open_at_first_stop()
  tab.set_frame_rate(1)
  for (width, height) in windows {
    tab.resize(width, height)
    tab.click("That’s the glow")
    on_the_way = tab.bounding_boxes(css(".tend, #move-on")).map(box => (box.x, box.width))
    wait(2s)
    expect tab.bounding_boxes(css(".tend, #move-on")).map(box => (box.x, box.width)) == on_the_way
    expect tab.is_visible("Back") and not tab.overflows_horizontally(css("html, .buttons button"))
    expect is_in_sight(tab, "canvas.street, .prompt, .buttons button", width, height)
  }
}

// She's matching what she remembers, so the ember mustn't grow or shrink as the words change.
test "in any window, the picture stays just where it was when she studied the glow" {
  set_time_limit(300s)
  var rng = random.new(2)
  windows = List.filled_by(40, _ => any_window(edit rng))
  tab = open_game()
  tab.set_frame_rate(1)
  pictures = buttons_home[..3].map(button => {
    go(tab, button)
    windows.map(((width, height)) => {
      tab.resize(width, height)
      tab.bounding_box(css("canvas.street"))
    })
  })

  expect pictures[1] == pictures[0] and pictures[2] == pictures[0]
}

test "in any window, the widest name leaves room for the rest, and both lists fit across" {
  set_time_limit(180s)
  var rng = random.new(4)
  tightest = [(320, 256), (560, 256), (641, 256), (320, 540), (641, 540), (769, 540), (861, 540)]
  windows = List.filled_by(20, _ => any_window(edit rng)) + tightest
  tab = open_household([("W".repeat(20)[..], [walk_p]), ("Ben", [walk_p])])
  tab.set_frame_rate(1)
  for (width, height) in windows {
    tab.resize(width, height)
    expect is_in_sight(tab, "header button, canvas.street, h2, .buttons button", width, height)
    expect not tab.overflows_horizontally(css("html"))
  }

  for opener in [css(".who"), "Compare eyes"] {
    tab.click(opener)
    for (width, height) in windows {
      tab.resize(width, height)
      expect is_in_sight(tab, "dialog", width, height)
      expect not tab.overflows_horizontally(css("dialog, dialog :is(ul, td, :has(> table))"))
    }

    tab.press("escape")
  }
}
