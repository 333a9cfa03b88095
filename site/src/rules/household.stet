// Everyone who shares this browser, each with a name and a notebook of her own.
import json { Json, RawJson }
import unicode
import ./notebook { Mark, Notebook, read_notebook }
import ./walk { Walk }

// These are parts, and not modules, so that no other module can change the list of walkers.
part household/mending, household/placing

pub const max_walkers = 30
pub const max_name_length = 20

// A walker keeps her id through any renaming, and a newcomer who takes her name doesn't get it.
pub type WalkerId = Int

// Tabs agree on this id for "Me" before anything has been saved.
pub const first_id: WalkerId = 0

pub type Name = Text where 1 <= it.char_count() <= max_name_length and unicode.trim(it) == it

pub data Walker { id: WalkerId, name: Name, notebook: Notebook }

// They're in the order that they were added.
pub type Household { pub readonly walkers: List<Walker> }
  claim not @walkers.is_empty()
  // allow(slow-guard): The page saves no more than 30 walkers.
  claim every later in 0..@walkers.size {
    every earlier in 0..later { are_distinct(@walkers[earlier], @walkers[later]) }
  }

pub Walker is Json
pub Household is Json

// `unsaved` is for the page, when the browser won't save a change.
pub type Refusal = no_name | long_name | name_taken | full | gone | unsaved

fn are_distinct(one: Walker, other: Walker) -> Bool {
  one.id != other.id and not are_alike(one.name, other.name)
}

fn are_alike(name: Str, other: Str) -> Bool { name.lower_ascii() == other.lower_ascii() }

// It has only "Me".
pub fn Household.new(id: WalkerId = first_id, notebook: Notebook = Notebook()) -> Household {
  claim result.walkers == [Walker { id, name: "Me", notebook }]

  Household { walkers: [Walker { id, name: "Me", notebook }] }
}

pub fn Household.has(self, id: WalkerId) -> Bool { @walkers.any(walker => walker.id == id) }

// If she has been removed, this is the earliest walker left.
pub fn Household.walker_or_earliest(self, id: WalkerId) -> read Walker {
  claim every walker in @walkers {
    if walker.id == id { result == walker }
  }

  claim if not @has(id) { result == @walkers[0] }

  @walkers[@walkers.find_where(walker => walker.id == id) else 0]
}

// Whether the walker with this id may be called that.
spec fn is_fit(name: Str, id: WalkerId, walkers: [Walker]) -> Bool {
  1 <= name.char_count() <= 20 and every other in walkers {
    other.id == id or other.name.lower_ascii() != name.lower_ascii()
  }
}

fn Household.name_for(self, id: WalkerId, typed: Str) -> Name {
  name = unicode.trim(typed)
  if name.is_empty() { fail Refusal.no_name }
  if name.char_count() > max_name_length { fail Refusal.long_name }
  if @walkers.any(other => other.id != id and are_alike(other.name, name)) {
    fail Refusal.name_taken
  }

  Name(name)
}

pub fn Household.add(edit self, id: WalkerId, typed: Str) {
  require not @has(id)
  claim succeeds == (old @walkers.size < 30 and is_fit(unicode.trim(typed), id, old @walkers))
  claim if fails { identical(self, old self) }
  claim if succeeds and @walkers.last() is some(added) {
    @walkers == old @walkers + [added]
      and added.id == id
      and added.name == unicode.trim(typed)
      and added.notebook == Notebook()
  }

  if @walkers.size >= max_walkers { fail Refusal.full }
  name = @name_for(id, typed)
  @walkers.push(Walker { id, name, notebook: Notebook() })
}

pub fn Household.rename(edit self, id: WalkerId, typed: Str) {
  claim succeeds == (old @has(id) and is_fit(unicode.trim(typed), id, old @walkers))
  claim if fails { identical(self, old self) }
  claim @walkers.size == old @walkers.size
  claim every at, was in old @walkers {
    @walkers[at].id == was.id
      and @walkers[at].notebook == was.notebook
      and @walkers[at].name
        == if succeeds and was.id == id { unicode.trim(typed) } else { was.name }
  }

  at = @walkers.find_where(walker => walker.id == id) else fail Refusal.gone
  name = @name_for(id, typed)
  @walkers[at].name = name
}

// If nobody is left, there's a fresh "Me", who gets `fresh_id`.
pub fn Household.remove(edit self, id: WalkerId, fresh_id: WalkerId) {
  spec others = old @walkers.filter(walker => walker.id != id)
  claim @walkers == if others.is_empty() { Household(id: fresh_id).walkers } else { others }
  claim every walker in old @walkers { walker.id == id or @walkers.has(walker) }
  claim id == fresh_id or not @has(id)

  at = @walkers.find_where(walker => walker.id == id) else return
  if @walkers.size == 1 { self = Household(id: fresh_id) } else { @walkers.remove(at) }
}
