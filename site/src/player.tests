// A player for the page tests. Like a person, she goes only by what's on the screen.
import json
import test_tabs { BrowserTab, TabStorageArea, TestColor, css, open_blank_tab, wait }
import ./rules/coal { Coal }
import ./rules/glow { Level, color }
import ./rules/samples { household_of, notebook_text }
import ./rules/walk { Walk }

// `walks` are those that she has already finished.
pub fn open_game(walks: List<Walk> = []) -> BrowserTab {
  if walks.is_empty() { return open_with_saved(none) }
  open_with_saved(notebook_text(walks.map(walk => json.encode(walk))))
}

// Each has a name, and the walks that she has finished. The first is chosen.
pub fn open_household(walkers: [(Str, List<Walk>)]) -> BrowserTab {
  open_with_saved(json.encode(household_of(walkers)))
}

// `saved` is the text that the browser has for her notebook.
pub fn open_with_saved(saved: Str?) -> BrowserTab {
  tab = open_blank_tab()
  if saved is some(text) { tab.store(:local, "notebook", text) }
  tab.visit("/")
  tab.set_frame_rate(10)
  tab
}

pub fn heading(tab: BrowserTab) -> Text { tab.texts(css("h2"))[0] }

pub fn is_at(tab: BrowserTab, stop: Int) -> Bool { heading(tab).starts_with("Stop {stop} of 11") }

pub fn background_name(tab: BrowserTab) -> Text {
  heading(tab).cut_text(": ").1 else panic("a stop's heading has its name")
}

// Presses a button that starts her walking, and waits until she has arrived.
pub fn go(tab: BrowserTab, button: Str) {
  tab.click(button)
  wait(2s)
}

// Frames can be slow to paint, so this skips most of those on the way.
pub fn hurry(tab: BrowserTab, button: Str) {
  tab.set_frame_rate(1)
  go(tab, button)
  tab.set_frame_rate(10)
}

// Every button of one walk, from the first screen to the door.
pub const buttons_home: List<Text> =
  ["Borrow a coal", "I’ll remember it"] + List.filled(11, Text("That’s the glow"))

// Takes her to stop 1.
pub fn set_out(tab: BrowserTab, start: Str = "Borrow a coal") {
  go(tab, start)
  go(tab, "I’ll remember it")
}

// The same, but she reads the level of the coal that she borrows.
pub fn set_out_knowing_glow(tab: BrowserTab) -> Level {
  go(tab, "Borrow a coal")
  glow = level_shown(tab)
  go(tab, "I’ll remember it")
  glow
}

pub fn open_at_first_stop() -> BrowserTab {
  tab = open_game()
  set_out(tab)
  tab
}

pub fn accept(tab: BrowserTab, times: Int = 1) {
  for _ in 0..times { go(tab, "That’s the glow") }
}

pub fn leave_at(tab: BrowserTab, level: Level, times: Int = 1) {
  for _ in 0..times {
    set_level(tab, level)
    hurry(tab, "That’s the glow")
  }
}

pub fn reach_stop(tab: BrowserTab, number: Int) {
  set_out(tab)
  accept(tab, times: number - 1)
  expect is_at(tab, number)
}

pub fn walk_home(tab: BrowserTab, start: Str = "Borrow a coal") {
  tab.set_frame_rate(2)
  set_out(tab, start: start)
  accept(tab, times: 11)
}

pub fn start_over(tab: BrowserTab) {
  for button in ["Start over", "Give it back"] { tab.click(button) }
}

// The street's color, this many pixels from the middle of the ember.
pub fn street_color(tab: BrowserTab, right: F64, down: F64) -> TestColor {
  street = css("canvas.street")
  box = tab.bounding_box(street)
  tab.color_at(street, box.width / 2.0 + right, box.height / 2.0 + down)
}

// The level that the ember on the street is drawn at, which is read from its middle pixel.
pub fn level_shown(tab: BrowserTab) -> Level {
  wait(100ms)
  height = tab.bounding_box(css("canvas.street")).height
  level_of(street_color(tab, 0.0, 0.0), Coal(86.0 * height / 600.0))
}

pub fn level_of(middle: TestColor, coal: Coal) -> Level {
  grain =
    coal.grains[coal.height / 2 * coal.width + coal.width / 2] else panic("a coal has a middle")
  for level in 0..=100 {
    if middle == pixel_of(level, grain) { return level }
  }

  panic("that isn't the ember's color at any level")
}

pub fn pixel_of(level: Level, grain: Int) -> TestColor {
  shade = color(level, grain)
  TestColor { r: shade.red, g: shade.green, b: shade.blue, a: 255 }
}

pub fn set_level(tab: BrowserTab, level: Level) {
  change = level - level_shown(tab)
  for _ in 0..change.abs() {
    tab.press(if change > 0 { "up" } else { "down" })
  }
}

pub fn who(tab: BrowserTab) -> Text { tab.texts(css(".who bdi"))[0] }

pub fn open_walkers(tab: BrowserTab) { tab.click(css(".who")) }

// Each one's name and count of walks, as in "Ana 2 walks".
pub fn walkers_listed(tab: BrowserTab) -> List<Text> {
  open_walkers(tab)
  listed = tab.texts(css(".choice"))
  tab.click("Close")
  listed
}

pub fn choose(tab: BrowserTab, name: Str) {
  open_walkers(tab)
  tab.click("Choose {name}")
}

pub fn add_walker(tab: BrowserTab, name: Str) {
  open_walkers(tab)
  tab.type("Add a walker", name)
  tab.click("Add")
}

// This leaves the list open.
pub fn rename(tab: BrowserTab, name: Str, new_name: Str) {
  open_walkers(tab)
  tab.click("Rename {name}")
  tab.type("New name", new_name)
  tab.press("enter")
}

pub fn remove(tab: BrowserTab, name: Str) {
  open_walkers(tab)
  for button in ["Remove {name}", "Remove", "Close"] { tab.click(button) }
}

pub fn refusals(tab: BrowserTab) -> List<Text> { tab.texts(css(".refusal")) }

// Each key, in any area, whose text has these words in it.
pub fn keys_with(tab: BrowserTab, words: Str) -> List<Text> {
  TabStorageArea.all.flat_map(area => tab.stored_keys(area).filter(key => {
    (tab.stored(area, key) else panic("it was listed")).contains(words)
  }))
}

pub fn keys_with_walks(tab: BrowserTab) -> List<Text> { keys_with(tab, "level") }

// Each one's rank, name, count of walks and best walk, as in "1 Ana 2 4.6".
pub fn ranking(tab: BrowserTab) -> List<Text> {
  tab.click("Compare eyes")
  listed = tab.texts(css(".ranking tbody tr"))
  tab.click("Close")
  listed
}

pub const one_lost = "1 saved walk couldn’t be read, and isn’t counted."
pub const two_lost = "2 saved walks couldn’t be read, and aren’t counted."
pub const all_lost = "Your saved notebook couldn’t be read."
pub const uncounted = "This walker was removed, so the walk isn’t counted."

// Those that say which walks aren't counted.
pub fn notices(tab: BrowserTab) -> List<Text> { tab.texts(css(".uncounted")) }
