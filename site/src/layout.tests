// The ember can only be judged while its whole picture and the buttons are in sight together.
import test_tabs { BrowserTab, css }
import ./player { go, open_game }

with test_tabs

fn is_in_sight(tab: BrowserTab, selector: Str, width: Int, height: Int) -> Bool {
  tab.bounding_boxes(css(selector)).all(box => {
    0.0 <= box.x <= F64(width) - box.width and 0.0 <= box.y <= F64(height) - box.height
  })
}

test "on a phone that's held sideways, the ember is still in sight when she reaches a stop" {
  tab = open_game()
  tab.resize(568, 320)
  go(tab, "Borrow a coal")
  go(tab, "I’ll remember it")
  expect is_in_sight(tab, "canvas.street", 568, 320)
  expect is_in_sight(tab, ".buttons button", 568, 320)
}
