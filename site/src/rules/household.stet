// Everyone who shares this browser, each with a notebook of her own.
import json { Json, RawJson }
import unicode
import ./notebook { Mark, Notebook, read_notebook }
import ./walk { Walk }

pub const max_walkers = 30
pub const max_name_length = 20

// A walker keeps her id through any renaming, and a newcomer who takes her name doesn't get it.
pub type WalkerId = Int

// Tabs agree on this id for "Me" before anything has been saved.
pub const first_id: WalkerId = 0

pub type Name = Text where 1 <= it.char_count() <= max_name_length and unicode.trim(it) == it

pub data Walker { id: WalkerId, name: Name, notebook: Notebook }

// They're in the order that they were added.
pub type Household { pub readonly walkers: List<Walker> }
  claim not @walkers.is_empty()
  // allow(slow-guard): The page saves no more than 30 walkers.
  claim every later in 0..@walkers.size {
    every earlier in 0..later { are_distinct(@walkers[earlier], @walkers[later]) }
  }

pub Walker is Json
pub Household is Json

// A walk on its way to its borrower's notebook, where it goes `after` the one that was last when
// she finished it.
pub data Arrival { borrower: WalkerId, after: Mark?, walk: Walk }
pub Arrival is Json

// `unsaved` is for the page, when the browser won't save a change.
pub type Refusal = no_name | long_name | name_taken | full | gone | unsaved

fn are_distinct(one: Walker, other: Walker) -> Bool {
  one.id != other.id and not are_alike(one.name, other.name)
}

fn are_alike(name: Str, other: Str) -> Bool { name.lower_ascii() == other.lower_ascii() }

// It has only "Me".
pub fn Household.new(id: WalkerId = first_id, notebook: Notebook = Notebook()) -> Household {
  claim result.walkers == [Walker { id, name: "Me", notebook }]

  Household { walkers: [Walker { id, name: "Me", notebook }] }
}

pub fn Household.has(self, id: WalkerId) -> Bool { @walkers.any(walker => walker.id == id) }

// If she has been removed, this is the earliest walker left.
pub fn Household.walker_or_earliest(self, id: WalkerId) -> read Walker {
  claim every walker in @walkers {
    if walker.id == id { result == walker }
  }

  claim if not @has(id) { result == @walkers[0] }

  @walkers[@walkers.find_where(walker => walker.id == id) else 0]
}

// Whether the walker with this id may be called that.
spec fn is_fit(name: Str, id: WalkerId, walkers: [Walker]) -> Bool {
  1 <= name.char_count() <= 20 and every other in walkers {
    other.id == id or other.name.lower_ascii() != name.lower_ascii()
  }
}

fn Household.name_for(self, id: WalkerId, typed: Str) -> Name {
  name = unicode.trim(typed)
  if name.is_empty() { fail Refusal.no_name }
  if name.char_count() > max_name_length { fail Refusal.long_name }
  if @walkers.any(other => other.id != id and are_alike(other.name, name)) {
    fail Refusal.name_taken
  }

  Name(name)
}

pub fn Household.add(edit self, id: WalkerId, typed: Str) {
  require not @has(id)
  claim succeeds == (old @walkers.size < 30 and is_fit(unicode.trim(typed), id, old @walkers))
  claim if fails { identical(self, old self) }
  claim if succeeds and @walkers.last() is some(added) {
    @walkers == old @walkers + [added]
      and added.id == id
      and added.name == unicode.trim(typed)
      and added.notebook == Notebook()
  }

  if @walkers.size >= max_walkers { fail Refusal.full }
  name = @name_for(id, typed)
  @walkers.push(Walker { id, name, notebook: Notebook() })
}

pub fn Household.rename(edit self, id: WalkerId, typed: Str) {
  claim succeeds == (old @has(id) and is_fit(unicode.trim(typed), id, old @walkers))
  claim if fails { identical(self, old self) }
  claim @walkers.size == old @walkers.size
  claim every at, was in old @walkers {
    @walkers[at].id == was.id
      and @walkers[at].notebook == was.notebook
      and @walkers[at].name
        == if succeeds and was.id == id { unicode.trim(typed) } else { was.name }
  }

  at = @walkers.find_where(walker => walker.id == id) else fail Refusal.gone
  name = @name_for(id, typed)
  @walkers[at].name = name
}

// If nobody is left, there's a fresh "Me", who gets `fresh_id`.
pub fn Household.remove(edit self, id: WalkerId, fresh_id: WalkerId) {
  spec others = old @walkers.filter(walker => walker.id != id)
  claim @walkers == if others.is_empty() { Household(id: fresh_id).walkers } else { others }
  claim every walker in old @walkers { walker.id == id or @walkers.has(walker) }
  claim id == fresh_id or not @has(id)

  at = @walkers.find_where(walker => walker.id == id) else return
  if @walkers.size == 1 { self = Household(id: fresh_id) } else { @walkers.remove(at) }
}

// For a walk that she has just finished.
pub fn Household.arrival(self, borrower: WalkerId, walk: Walk) -> Arrival {
  claim result.borrower == borrower and result.walk == walk
  claim every walker in @walkers {
    if walker.id == borrower { result.after == walker.notebook.last_mark() }
  }

  Arrival { borrower, after: @walker_or_earliest(borrower).notebook.last_mark(), walk }
}

// The walk goes in the borrower's notebook, or in none if she has been removed.
pub fn Household.record(edit self, arrival: Arrival) {
  claim @walkers.size == old @walkers.size
  claim every at, was in old @walkers {
    if was.id != arrival.borrower { @walkers[at] == was }
  }

  claim every at, was in old @walkers {
    if was.id == arrival.borrower and arrival.walk.is_home() {
      (walks, place) = (was.notebook.walks, was.notebook.place_after(arrival.after))
      @walkers[at].id == was.id
        and @walkers[at].name == was.name
        and @walkers[at].notebook.walks == walks[..place] + [arrival.walk] + walks[place..]
    }
  }

  at = @walkers.find_where(walker => walker.id == arrival.borrower) else return
  @walkers[at].notebook.add(arrival.walk, arrival.after)
}

// A walk that's moving into the household is stored in two places for a moment. It's known by its
// stops, whose seeds are too many to be drawn twice.
pub fn Household.record_once(edit self, arrival: Arrival) {
  claim @walkers.size == old @walkers.size
  claim every at, was in old @walkers {
    if was.id != arrival.borrower or was.notebook.walks.has(arrival.walk) {
      @walkers[at] == was
    } else if arrival.walk.is_home() {
      @walkers[at].notebook.walks.has(arrival.walk)
        and @walkers[at].notebook.walks.size == was.notebook.walks.size + 1
    }
  }

  if not @walker_or_earliest(arrival.borrower).notebook.walks.has(arrival.walk) { @record(arrival) }
}

// A saved household is read an entry at a time, and an entry a field at a time, so that damage to
// one costs no other.
data Entries is Json { walkers: List<RawJson> }
data SavedId is Json { id: WalkerId }
data SavedName is Json { name: Name }
data SavedNotebook is Json { notebook: RawJson }

// What could be read of one walker.
data Salvage { id: WalkerId?, name: Name?, notebook: Notebook }

// This is none if the text has neither a list of walkers nor a list of walks. The second is a
// notebook from before there were walkers, which becomes Me's.
pub fn read_household(saved: Str) -> Household? {
  if json.try_decode<Household>(saved) is some(undamaged) { return undamaged }
  if json.try_decode<Entries>(saved) is some(entries) and not entries.walkers.is_empty() {
    return mend(entries.walkers.map(entry => salvage(entry.text())))
  }

  Household(notebook: try read_notebook(saved))
}

fn salvage(entry: Str) -> Salvage {
  saved = json.try_decode<SavedNotebook>(entry)
  notebook = if saved is some(found) { read_notebook(found.notebook.text()) } else { none }
  Salvage {
    id: json.try_decode<SavedId>(entry)?.id,
    name: json.try_decode<SavedName>(entry)?.name,
    notebook: notebook else Notebook.unreadable(),
  }
}

// Whoever has no id or name, or has an earlier walker's, is given one that nobody else has.
fn mend(salvaged: [Salvage]) -> Household {
  require not salvaged.is_empty()
  claim result.walkers.size == salvaged.size
  claim every at, saved in salvaged { result.walkers[at].notebook == saved.notebook }
  claim every at, saved in salvaged {
    if saved.name is some(own) and not is_among(own, salvaged[..at]) {
      result.walkers[at].name == own
    }
  }

  var walkers = List<Walker>()
  for at, saved in salvaged {
    invariant walkers.size == at

    // A spare name is nobody's own, so it can't push a later walker out of hers.
    invariant every done, walker in walkers {
      salvaged[done].name == walker.name or not is_among(walker.name, salvaged)
    }

    id = match saved.id {
      some(own) if walkers.all(other => other.id != own) => own
      else => spare_id(salvaged, walkers)
    }

    name = match saved.name {
      some(own) if walkers.all(other => not are_alike(other.name, own)) => own
      else => spare_name(salvaged, walkers)
    }

    walkers.push(Walker { id, name, notebook: saved.notebook })
  }

  Household { walkers }
}

fn spare_id(salvaged: [Salvage], walkers: [Walker]) -> WalkerId {
  var id = first_id + 1
  while salvaged.any(other => other.id == id) or walkers.any(other => other.id == id) { id += 1 }
  id
}

fn spare_name(salvaged: [Salvage], walkers: [Walker]) -> Name {
  claim not is_among(result, salvaged) and walkers.all(other => not are_alike(other.name, result))

  var number = 1
  loop {
    name = Name("Walker {number}")
    if not is_among(name, salvaged) and not walkers.any(other => are_alike(other.name, name)) {
      return name
    }

    number += 1
  }
}

fn is_among(name: Str, salvaged: [Salvage]) -> Bool {
  salvaged.any(other => other.name is some(taken) and are_alike(taken, name))
}
