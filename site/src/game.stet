// The game's state, and all that the player can do to it.
import json
import storage
import ./rules/background { seed_count }
import ./rules/glow { Tending }
import ./rules/notebook { Notebook, read_notebook }
import ./rules/outing { Luck, Outing, strongest_gust, weakest_gust }
import ./rules/walk { Target, Walk, brightest_target, dimmest_target }

const walking_time = 1800ms
const gesture_time = 250ms

const notebook_key = "notebook"
const empty_notebook = json.encode(Notebook())

live notebook = storage.slot(notebook_key, Notebook(), from_text: read_notebook)
pub live walks = @notebook.value.walks
pub live damaged_count = @notebook.value.damaged_count

// A finished walk ends this, even if it couldn't be saved over the unreadable text.
pub live is_notebook_unreadable = @notebook.is_unreadable and @walks.is_empty()

// This is none until she borrows a coal.
pub var outing: Outing? = none

// The finished walk whose embers are lined up, in place of the street.
pub var lined_up: Walk? = none

var set_off_at = Clock.monotonic()
var last_tending = Tending.fan

// She can't do anything between two places, so a second press can't skip a stop.
pub live is_walking = walk.running

pub live can_tend = @outing?.place is some(:stop(_)) and not @is_walking

pub fn borrow_coal() {
  if @is_walking { return }
  @lined_up = none
  @outing = Outing(roll_target())
  walk()
}

pub fn tend(tending: Tending) {
  if not @can_tend { return }
  if edit @outing is some(current) { current.tend(tending) }
  @last_tending = tending
  gesture()
}

pub fn move_on() {
  if @is_walking { return }
  var current = @outing else return
  if current.place is :door {
    (@outing, @lined_up) = (none, current.walk)
    return
  }

  current.move_on(@walks, roll())
  if current.place is :door { @notebook.change(it => it.add(current.walk)) }
  @outing = current
  walk()
}

pub fn give_up() {
  walk.stop()
  @outing = none
}

pub fn show_last_walk() { @lined_up = @walks.last() }

// A save keeps any text that it would lose, under a key such as "notebook.unread". So every key
// goes before the empty notebook is saved. Removing them works even when storage is full.
pub fn erase_notebook() {
  claim last Storage.keys(:local) returned keys and every key in keys {
    if key == "notebook" or key.starts_with("notebook.") { Storage.set(:local, key, none) called }
  }

  for key in Storage.keys(:local) {
    if key == notebook_key or key.starts_with("{notebook_key}.") {
      _ = Storage.set(:local, key, none)
    }
  }

  @notebook.set(Notebook())
  @lined_up = none
}

// After a failed save, the slot holds on to its whole notebook, to save it later. That mustn't undo
// another tab's erasing.
live other_tabs = storage.watch(notebook_key, on.outside_change: follow_erasing())

pub fn follow_erasing() {
  // It writes only once it has found the saved notebook empty.
  claim before Storage.set(_, _, _) {
    any Storage.get(_, key) returned text {
      key == notebook_key and (text is none or text == empty_notebook)
    }
  }

  if not @notebook.has_failed { return }
  saved = Storage.get(:local, notebook_key)
  if saved is none or saved == empty_notebook { @notebook.set(Notebook()) }
}

action walk() {
  restart if running

  @set_off_at = Clock.monotonic()
  await sleep(walking_time)
}

// How far she has come from the last place, from 0 to 1.
pub fn progress() -> F64 {
  if not @is_walking { return 1.0 }
  min(F64((Clock.monotonic() - @set_off_at).ms()) / F64(walking_time.ms()), 1.0)
}

// She's seen to fan or shade for a moment after each press.
action gesture() {
  restart if running

  await sleep(gesture_time)
}

pub fn is_seen_to(tending: Tending) -> Bool { gesture.running and @last_tending == tending }

fn roll_target() -> Target {
  dimmest_target + Random.below(brightest_target - dimmest_target + 1)
}

fn roll() -> Luck {
  strength = weakest_gust + Random.below(strongest_gust - weakest_gust + 1)
  gust = if Random.below(2) == 0 { strength } else { -strength }
  Luck { gust, seed: Random.below(seed_count), tie_break: Random.below(seed_count) }
}
