// The game's state, and all that the player can do to it.
import storage
import ./rules/background { seed_count }
import ./rules/glow { Tending }
import ./rules/household { WalkerId, first_id }
import ./rules/outing { Luck, Outing, strongest_gust, weakest_gust }
import ./rules/walk { Target, Walk, brightest_target, dimmest_target }
import ./saving

const walking_time = 1800ms
const gesture_time = 250ms

live chosen_last = storage.slot("walker", first_id, shows_notice: false)

pub live has_unsaved = saving.has_unsaved or @chosen_last.has_failed

// Only `turn_to` changes this, and that ends any walk. So a walk is always its borrower's.
var chosen: WalkerId = @chosen_last.value

// The "Me" whom an erasing leaves may have the chosen walker's id, but is someone else.
var erasing_count_when_chosen = 0
live is_chosen_erased = saving.erasing_count != @erasing_count_when_chosen

pub live walker = saving.household.walker_or_earliest(@chosen)
pub live walks = @walker.notebook.walks

// Whether the latest walk was cut short, because another tab removed its walker.
pub var is_walk_uncounted = false

// This is none until she borrows a coal.
pub var outing: Outing? = none

// The finished walk whose embers are lined up, in place of the street.
pub var lined_up: Walk? = none

var set_off_at = Clock.monotonic()
var last_tending = Tending.fan

// She can't do anything between two places, so a second press can't skip a stop.
pub live is_walking = walk.running

pub live can_tend = @outing?.place is some(:stop(_)) and not @is_walking

pub fn borrow_coal() {
  if @is_walking { return }
  (@lined_up, @is_walk_uncounted) = (none, false)
  @outing = Outing(roll_target())
  walk()
}

pub fn tend(tending: Tending) {
  if not @can_tend { return }
  if edit @outing is some(current) { current.tend(tending) }
  @last_tending = tending
  gesture()
}

pub fn move_on() {
  if @is_walking { return }
  var current = @outing else return
  if current.place is :door {
    (@outing, @lined_up) = (none, current.walk)
    return
  }

  current.move_on(@walks, roll())
  if current.place is :door {
    // A tab that was frozen hasn't heard of an erasing.
    saving.follow_other_tabs()
    if @is_chosen_erased { return }
    saving.record(@chosen, current.walk)
  }

  @outing = current
  walk()
}

pub fn go_back() {
  var current = @outing else return
  if @is_walking or not current.can_go_back() { return }
  current.go_back()
  @outing = current
  walk()
}

pub fn give_up() {
  walk.stop()
  @outing = none
}

pub fn show_last_walk() { @lined_up = @walks.last() }

// This leads to her first screen.
fn turn_to(id: WalkerId) {
  if @outing is not none { @is_walk_uncounted = true }
  give_up()
  (@chosen, @lined_up) = (id, none)
  @erasing_count_when_chosen = saving.erasing_count
}

pub fn choose(id: WalkerId) {
  if id != @chosen { turn_to(id) }
  @is_walk_uncounted = false
  @chosen_last.set(id)
}

// However she has gone, and in whichever tab, this one moves on to the earliest walker left.
task replace_lost_walker {
  run while @is_chosen_erased or not saving.household.has(@chosen)

  turn_to(saving.household.walkers[0].id)
}

pub fn erase_everyone() {
  saving.erase_everyone()
  @is_walk_uncounted = false
}

action walk() {
  restart if running

  @set_off_at = Clock.monotonic()
  await sleep(walking_time)
}

// How far she has come from the last place, from 0 to 1.
pub fn progress() -> F64 {
  if not @is_walking { return 1.0 }
  min(F64((Clock.monotonic() - @set_off_at).ms()) / F64(walking_time.ms()), 1.0)
}

// She's seen to fan or shade for a moment after each press.
action gesture() {
  restart if running

  await sleep(gesture_time)
}

pub fn is_seen_to(tending: Tending) -> Bool { gesture.running and @last_tending == tending }

fn roll_target() -> Target {
  dimmest_target + Random.below(brightest_target - dimmest_target + 1)
}

fn roll() -> Luck {
  strength = weakest_gust + Random.below(strongest_gust - weakest_gust + 1)
  gust = if Random.below(2) == 0 { strength } else { -strength }
  Luck { gust, seed: Random.below(seed_count), tie_break: Random.below(seed_count) }
}
