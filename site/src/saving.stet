// The household, as this browser keeps it for all its tabs.
import browser
import storage
import ./late_walks { LateWalk }
import ./rules/household { Arrival, Household, Refusal, WalkerId, read_household }
import ./rules/notebook { Notebook }
import ./rules/walk { Walk }

pub const key = "notebook"

// An erasing that can't save its fresh "Me" may leave storage as it was, so it tells this channel.
pub const erasings = "erasings"

live slot = storage.slot(key, Household(), from_text: read_household, shows_notice: false)

// After a failed save, the slot holds on to what it couldn't save, and stops following other tabs.
// This has what the browser has, until the slot next saves.
var reread: Household? = none

var late = late_walks.read_all()

// The walks that this tab couldn't save, oldest first. They still count here.
var unsaved: List<Arrival> = []
pub live has_unsaved = not @unsaved.is_empty()

pub live household =
  with_walks(@reread else @slot.found else stand_in(@slot.is_unreadable), @late, @unsaved)

// Whether there was any saved text when this tab last looked.
var was_stored = is_stored()

fn is_stored() -> Bool { Storage.get(:local, key) is not none }

fn stand_in(is_unreadable: Bool) -> Household {
  if is_unreadable { Household(notebook: Notebook.unreadable()) } else { Household() }
}

// This is none if the saved text can't be read.
fn readable() -> Household? {
  read_household(Storage.get(:local, key) else return Household())
}

// Every save starts from the browser's own text, so it can't bring back anyone who was removed.
fn newest() -> Household { readable() else stand_in(true) }

fn with_walks(take saved: Household, stored: [LateWalk], held: [Arrival]) -> Household {
  var whole = saved
  for late_walk in stored { whole.record_once(late_walk.arrival) }
  for arrival in held { whole.record(arrival) }
  whole
}

fn catch_up() {
  @reread = if @slot.has_failed { newest() } else { none }
  @late = late_walks.read_all()
  @was_stored = is_stored()
}

// `changed` has to come from `newest`. Returns false if the browser won't save it.
fn save(changed: Household) -> Bool {
  @slot.set(changed)
  catch_up()
  not @slot.has_failed
}

// Moves the late walks, and this tab's unsaved ones, into the household if there's room.
fn save_walks() {
  taken = late_walks.read_all()
  if taken.is_empty() and @unsaved.is_empty() { return }
  if not save(with_walks(newest(), taken, @unsaved)) { return save_late() }
  for late_walk in taken { late_walk.delete() }
  (@late, @unsaved) = (late_walks.read_all(), [])
}

// Saves as many of this tab's unsaved walks as there's room for, each under a key of its own.
fn save_late() {
  if @unsaved.is_empty() { return }
  saved = readable() else return
  @unsaved.retain(arrival => saved.has(arrival.borrower))
  while @unsaved.first() is some(oldest) and late_walks.add(oldest) { _ = @unsaved.remove(0) }
  @late = late_walks.read_all()
}

pub fn record(borrower: WalkerId, walk: Walk) {
  arrival = @household.arrival(borrower, walk)
  @unsaved.push(arrival)
  save_walks()
}

// A change to the walkers is refused unless it's saved, so that every tab has the same ones. It
// goes by itself, since the walks that are waiting may not fit.
fn save_or_refuse(changed: Household) {
  if not save(changed) { fail Refusal.unsaved }
}

pub fn add_walker(typed: Str) -> WalkerId {
  id = fresh_id()
  var changed = newest()
  changed.add(id, typed)
  save_or_refuse(changed)
  save_walks()
  id
}

pub fn rename_walker(id: WalkerId, typed: Str) {
  var changed = newest()
  changed.rename(id, typed)
  save_or_refuse(changed)
  save_walks()
}

// Returns true if the saved text has gone. The "Me" who's left then has the first one's id, but is
// someone else.
pub fn follow_other_tabs() -> Bool {
  // Nobody asked for this, so it may come at the very moment of another tab's save. The browser has
  // no lock, and this tab's copy may be out of date, so it mustn't touch the saved household.
  claim never uses save
  claim never uses Storage.set except [late_walks.add, LateWalk.delete]

  has_gone = @was_stored and not is_stored()
  if has_gone { @unsaved = [] }
  if not @slot.has_failed { @slot.read_again() }
  catch_up()
  save_late()

  // A walk may have been saved late just as its borrower was removed.
  for late_walk in @late {
    if not @household.has(late_walk.arrival.borrower) { late_walk.delete() }
  }

  has_gone
}

// Her removal may itself set the old text aside, so the copies go after it.
pub fn remove_walker(id: WalkerId) {
  claim after save_or_refuse(_) returned _ { remove_copies called }
  claim if succeeds { save_or_refuse returned _ }
  claim before remove_copies(kept) { kept.all(late_walk => late_walk.arrival.borrower != id) }

  var changed = newest()
  changed.remove(id, fresh_id())
  save_or_refuse(changed)
  remove_copies(kept: @late.filter(late_walk => late_walk.arrival.borrower != id))
  save_walks()
}

// Every key goes before the fresh "Me" is saved. Removing them works even when storage is full.
pub fn erase_everyone() {
  claim Storage.set(:local, "notebook", none) called and remove_copies called
  claim before remove_copies(kept) { kept.is_empty() }

  _ = Storage.set(:local, key, none)
  remove_copies()
  @unsaved = []
  if not save(Household(id: fresh_id())) { BroadcastChannel(erasings).post_message(none) }
}

pub fn forget_unsaved() { @unsaved = [] }

// A save keeps any text that it would lose, under a key such as "notebook.unread". Late walks
// have such keys too, and go unless they're `kept`.
fn remove_copies(kept: [LateWalk] = []) {
  claim last Storage.keys(:local) returned names and every name in names {
    if name.starts_with("notebook.") and kept.all(late_walk => late_walk.key != name) {
      Storage.set(:local, name, none) called
    }
  }

  for name in Storage.keys(:local) {
    if kept.any(late_walk => late_walk.key == name) { continue }
    if name.starts_with("{key}.") { _ = Storage.set(:local, name, none) }
  }
}

// There are too many for one to be drawn twice.
fn fresh_id() -> WalkerId { Random.below(1 << 52) }
