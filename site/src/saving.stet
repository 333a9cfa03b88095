// Saves walks and changes to the walkers, and follows what other tabs save.
//
// A finished walk passes through these places, and counts wherever it is:
// 1. It's unsaved, and known only to this tab, when `record` has just been given it.
// 2. It's late, and stored under a key of its own, after `save_unsaved_as_late`. It skips this
//    unless the household's text couldn't be written when she finished it.
// 3. It's in the saved household, for good, after `move_walks_into_household`.
import browser
import storage
import ./late_walks { LateWalk }
import ./rules/household { Arrival, Household, Refusal, WalkerId }
import ./rules/walk { Walk }
import ./saved_household

// Both of these are oldest first.
var unsaved: List<Arrival> = []
var late = late_walks.read_all()

pub live has_unsaved = not @unsaved.is_empty()

// The household as the page shows it.
pub live household = with_walks(saved_household.last_seen(), @late, @unsaved)

fn with_walks(take saved: Household, late: [LateWalk], unsaved: [Arrival]) -> Household {
  var whole = saved
  for late_walk in late { whole.record_once(late_walk.arrival) }
  for arrival in unsaved { whole.record(arrival) }
  whole
}

pub fn record(borrower: WalkerId, walk: Walk) {
  arrival = @household.arrival(borrower, walk)
  @unsaved.push(arrival)
  move_walks_into_household()
}

// It takes as many as there's room for. A removed walker's are dropped.
fn save_unsaved_as_late() {
  if @unsaved.is_empty() { return }
  saved = saved_household.read() else return
  @unsaved.retain(arrival => saved.has(arrival.borrower))
  while @unsaved.first() is some(oldest) and late_walks.add(oldest) { _ = @unsaved.remove(0) }
  @late = late_walks.read_all()
}

// It takes every late and unsaved walk, or none if there isn't room for them all.
fn move_walks_into_household() {
  @late = late_walks.read_all()
  if @late.is_empty() and @unsaved.is_empty() { return }
  whole = with_walks(saved_household.read_or_stand_in(), @late, @unsaved)
  if not saved_household.write(whole) { return save_unsaved_as_late() }
  for late_walk in @late { late_walk.delete() }
  (@late, @unsaved) = (late_walks.read_all(), [])
}

// A change starts from the browser's own text, so it can't bring back anyone who was removed. It's
// refused unless it's saved, so that every tab has the same walkers. It's written without the late
// and unsaved walks, since those may not fit.
fn change_walkers(change: fn(edit Household) fails Refusal) {
  var changed = saved_household.read_or_stand_in()
  change(edit changed)
  is_saved = saved_household.write(changed)
  @late = late_walks.read_all()
  if not is_saved { fail Refusal.unsaved }
}

pub fn add_walker(typed: Str) -> WalkerId {
  id = fresh_id()
  change_walkers(it => it.add(id, typed))
  move_walks_into_household()
  id
}

pub fn rename_walker(id: WalkerId, typed: Str) {
  change_walkers(it => it.rename(id, typed))
  move_walks_into_household()
}

// Her removal may itself set the old text aside, so the copies go after it.
pub fn remove_walker(id: WalkerId) {
  claim if succeeds { change_walkers returned _ }
  claim after change_walkers(_) returned _ {
    saved_household.delete_copies called and late_walks.delete_all_except called
  }

  claim before late_walks.delete_all_except(kept) {
    kept.all(late_walk => late_walk.arrival.borrower != id)
  }

  change_walkers(it => it.remove(id, fresh_id()))
  saved_household.delete_copies()
  late_walks.delete_all_except(@late.filter(late_walk => late_walk.arrival.borrower != id))
  move_walks_into_household()
}

// There are too many for one to be drawn twice.
fn fresh_id() -> WalkerId { Random.below(1 << 52) }

// How often everyone has been erased, here or in another tab, since this page was loaded.
pub var erasing_count = 0

fn note_erasing() {
  @unsaved = []
  @erasing_count += 1
}

// An erasing that can't save its fresh "Me" may leave storage just as it was, with nothing for
// other tabs to notice. So it tells them by this channel.
const erasing_channel = "erasings"

// Every key is deleted before the fresh "Me" is saved, so this works even when storage is full.
pub fn erase_everyone() {
  claim Storage.set(:local, "notebook", none) called
  claim saved_household.delete_copies called and late_walks.delete_all_except called
  claim before late_walks.delete_all_except(kept) { kept.is_empty() }

  saved_household.delete()
  saved_household.delete_copies()
  late_walks.delete_all_except([])
  @late = late_walks.read_all()
  note_erasing()
  if not saved_household.write(Household(id: fresh_id())) {
    BroadcastChannel(erasing_channel).post_message(none)
  }
}

task listen_for_erasing {
  run while @has_unsaved

  _ = await BroadcastChannel(erasing_channel).next_message()
  note_erasing()
}

live other_tabs = storage.watch(saved_household.key, on.outside_change: follow_other_tabs())

pub fn follow_other_tabs() {
  // Nobody asked for this, so it may come at the very moment of another tab's save. The browser has
  // no lock, and this tab's copy may be out of date, so it mustn't touch the saved household.
  claim never uses saved_household.write
  claim never uses Storage.set except [late_walks.add, LateWalk.delete]

  if saved_household.has_vanished() { note_erasing() }
  saved_household.look_again()
  @late = late_walks.read_all()
  save_unsaved_as_late()
  delete_late_walks_of_removed_walkers()
}

// A walk may have been saved late just as its borrower was removed.
fn delete_late_walks_of_removed_walkers() {
  for late_walk in @late {
    if not @household.has(late_walk.arrival.borrower) { late_walk.delete() }
  }
}
