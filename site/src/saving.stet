// The household, as this browser keeps it for all its tabs.
import storage
import ./rules/household { Household, Refusal, WalkerId, read_household }
import ./rules/notebook { Notebook }
import ./rules/walk { Walk }

pub const key = "notebook"

live slot = storage.slot(key, Household(), from_text: read_household)
pub live household = @slot.found else stand_in(@slot.is_unreadable)

// The walks that this tab couldn't save, each with its borrower. They still count here.
var unsaved: List<(WalkerId, Walk)> = []

// Whether there was any saved text when this tab last looked.
var was_stored = is_stored()

fn is_stored() -> Bool { Storage.get(:local, key) is not none }

fn stand_in(is_unreadable: Bool) -> Household {
  if is_unreadable { Household(notebook: Notebook.unreadable()) } else { Household() }
}

// After a failed save, the slot holds on to its whole household, and stops following other tabs.
// So every save starts from the browser's own text, and can't bring back anyone who was removed.
fn newest() -> Household {
  saved = Storage.get(:local, key)
  var current = read_household(saved else "") else stand_in(saved is not none)
  for (borrower, walk) in @unsaved { current.record(borrower, walk) }
  current
}

// `changed` has to come from `newest`.
fn save(changed: Household) {
  @slot.set(changed)
  if not @slot.has_failed { @unsaved = [] }
  @was_stored = is_stored()
}

fn save_newest() {
  // It writes nothing but what it has just read, with this tab's unsaved walks.
  claim before save(changed) { last newest() returned current and changed == current }
  claim never uses Storage.set except [save]

  save(newest())
}

pub fn record(borrower: WalkerId, walk: Walk) {
  @unsaved.push((borrower, walk))
  save_newest()
}

// A change to the walkers is refused unless it's saved, so that every tab has the same ones.
fn save_or_refuse(changed: Household) {
  save(changed)
  if not @slot.has_failed { return }
  save_newest()
  fail Refusal.unsaved
}

pub fn add_walker(typed: Str) -> WalkerId {
  id = fresh_id()
  var changed = newest()
  changed.add(id, typed)
  save_or_refuse(changed)
  id
}

pub fn rename_walker(id: WalkerId, typed: Str) {
  var changed = newest()
  changed.rename(id, typed)
  save_or_refuse(changed)
}

// Returns true if the saved text has gone. The "Me" who's left then has the first one's id, but is
// someone else.
pub fn follow_other_tabs() -> Bool {
  // Nobody asked for this, so it may come at the very moment of another tab's save. The browser has
  // no lock, and this tab's copy may be out of date, so it mustn't touch the saved household.
  claim never uses save
  claim never uses Storage.set except [save_newest]

  has_gone = @was_stored and not is_stored()
  @was_stored = is_stored()
  if has_gone { @unsaved = [] }
  if @slot.has_failed { save_newest() } else { @slot.read_again() }
  has_gone
}

// Her removal may itself set the old text aside, so the copies go after it.
pub fn remove_walker(id: WalkerId) {
  claim after save_or_refuse(_) returned _ { remove_copies called }
  claim if succeeds { save_or_refuse returned _ }

  var changed = newest()
  changed.remove(id, fresh_id())
  save_or_refuse(changed)
  remove_copies()
}

// Every key goes before the fresh "Me" is saved. Removing them works even when storage is full.
pub fn erase_everyone() {
  claim Storage.set(:local, "notebook", none) called and remove_copies called

  _ = Storage.set(:local, key, none)
  remove_copies()
  @unsaved = []
  save(Household(id: fresh_id()))

  // With nothing saved, this tab has to know her by the id that other tabs will.
  if @slot.has_failed { save_newest() }
}

// A save keeps any text that it would lose, under a key such as "notebook.unread".
fn remove_copies() {
  claim last Storage.keys(:local) returned names and every name in names {
    if name.starts_with("notebook.") { Storage.set(:local, name, none) called }
  }

  for name in Storage.keys(:local) {
    if name.starts_with("{key}.") { _ = Storage.set(:local, name, none) }
  }
}

// There are too many for one to be drawn twice.
fn fresh_id() -> WalkerId { Random.below(1 << 52) }
