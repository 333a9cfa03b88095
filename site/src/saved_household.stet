// The household's text, which this browser keeps under one key for all its tabs.
import browser
import storage
import ./late_walks
import ./rules/household { Household, read_household }
import ./rules/notebook { Notebook }

pub const key = "notebook"

live slot = storage.slot(key, Household(), from_text: read_household, shows_notice: false)

// After a failed write, the slot holds on to what it couldn't write, and stops following other
// tabs. This has what the browser really has, until a write succeeds.
var in_place_of_slot: Household? = none

// Whether there was any text when this tab last looked.
var was_stored = is_stored()

fn is_stored() -> Bool { Storage.get(:local, key) is not none }

// Only an erasing, or clearing the site's data, takes the text away.
pub fn has_vanished() -> Bool { @was_stored and not is_stored() }

// It has only "Me", who's told if that's because the text can't be read.
fn stand_in(is_unreadable: Bool) -> Household {
  if is_unreadable { Household(notebook: Notebook.unreadable()) } else { Household() }
}

// What the browser had when this tab last looked. It's for showing, and may be out of date.
pub fn last_seen() -> Household {
  @in_place_of_slot else @slot.found else stand_in(@slot.is_unreadable)
}

// What the browser has now, or none if its text can't be read.
pub fn read() -> Household? {
  read_household(Storage.get(:local, key) else return Household())
}

pub fn read_or_stand_in() -> Household { read() else stand_in(true) }

// Brings `last_seen` up to date.
pub fn look_again() {
  if not @slot.has_failed { @slot.read_again() }
  note_what_is_stored()
}

// Replaces the whole text, whatever it was. Returns false if the browser refuses.
pub fn write(household: Household) -> Bool {
  @slot.set(household)
  note_what_is_stored()
  not @slot.has_failed
}

fn note_what_is_stored() {
  @in_place_of_slot = if @slot.has_failed { read_or_stand_in() } else { none }
  @was_stored = is_stored()
}

// This works even when storage is full.
pub fn delete() { _ = Storage.set(:local, key, none) }

// A write sets aside a copy of any text that it would lose, under a key such as "notebook.unread".
pub fn delete_copies() {
  claim last Storage.keys(:local) returned names and every name in names {
    if name.starts_with("notebook.") and not name.starts_with("notebook.late.") {
      Storage.set(:local, name, none) called
    }
  }

  for name in Storage.keys(:local) {
    if name.starts_with("{key}.") and not name.starts_with(late_walks.prefix) {
      _ = Storage.set(:local, name, none)
    }
  }
}
