// The game's state, and all that the player can do to it.
import ./rules/background { seed_count }
import ./rules/glow { Tending }
import ./rules/outing { Luck, Outing, strongest_gust, weakest_gust }
import ./rules/walk { brightest_target, dimmest_target }

pub const walking_time = 1800ms

// This is none until she borrows a coal.
pub var outing: Outing? = none

// She can't do anything between two places, so a second press can't skip a stop.
pub live is_walking = walk.running

pub live can_tend = @outing?.place is some(:stop(_)) and not @is_walking

pub fn borrow_coal() {
  if @is_walking { return }
  @outing = Outing(dimmest_target + Random.below(brightest_target - dimmest_target + 1))
  walk()
}

pub fn tend(tending: Tending) {
  if not @can_tend { return }
  if edit @outing is some(current) { current.tend(tending) }
}

pub fn move_on() {
  if @is_walking { return }
  luck = roll()
  if edit @outing is some(current) { current.move_on([], luck) }
  walk()
}

pub fn give_up() {
  walk.stop()
  @outing = none
}

action walk() {
  restart if running

  await sleep(walking_time)
}

fn roll() -> Luck {
  strength = weakest_gust + Random.below(strongest_gust - weakest_gust + 1)
  gust = if Random.below(2) == 0 { strength } else { -strength }
  Luck { gust, seed: Random.below(seed_count), tie_break: Random.below(seed_count) }
}
