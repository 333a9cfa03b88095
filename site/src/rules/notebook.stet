// The walks that one walker has finished, oldest first.
import json { Json, RawJson }
import ./walk { Walk }

// Since her last walk, `damaged_count` saved walks have been left out, or the whole notebook has if
// it `is_unreadable`. Those two are saved, so that her notice outlasts another walker's save.
pub type Notebook {
  pub readonly walks: List<Walk>,
  pub readonly damaged_count: Size = 0,
  pub readonly is_unreadable: Bool = false,
}
  claim every walk in @walks { walk.is_home() }

pub Notebook is Json

// A saved notebook whose walks are still text, so that each can be judged by itself.
data Entries is Json { walks: List<RawJson> }

// The rest of it is read apart, so that damage there costs no walk.
data EarlierDamage is Json { damaged_count: u32 = 0, is_unreadable: Bool = false }

pub fn Notebook.new() -> Notebook { Notebook { walks: [] } }

pub fn Notebook.unreadable() -> Notebook { Notebook { walks: [], is_unreadable: true } }

// This is none if the text isn't a list of walks at all.
pub fn read_notebook(saved: Str) -> Notebook? {
  if json.try_decode<Notebook>(saved) is some(undamaged) { return undamaged }
  entries = try json.try_decode<Entries>(saved)
  sound = keep_sound_walks(entries.walks.map(entry => Text(entry.text())))
  earlier = json.try_decode<EarlierDamage>(saved) else return sound
  Notebook {
    ..sound,
    damaged_count: sound.damaged_count + earlier.damaged_count,
    is_unreadable: earlier.is_unreadable,
  }
}

fn keep_sound_walks(entries: [Text]) -> Notebook {
  claim result.walks == entries.filter_map(entry => sound_walk(entry))
  claim result.damaged_count == entries.count(entry => sound_walk(entry) is none)

  walks = entries.filter_map(entry => sound_walk(entry))
  Notebook { walks, damaged_count: entries.size - walks.size }
}

fn sound_walk(entry: Str) -> Walk? {
  // Nothing is repaired, and no finished walk that keeps the rules is refused.
  claim if result is some(walk) { json.means(entry, walk) and walk.is_home() }
  claim every walk: Walk {
    if json.means(entry, walk) and walk.is_home() { result == walk }
  }

  walk = try json.try_decode<Walk>(entry)
  if walk.is_home() { walk } else { none }
}

// This names a walk in little room, by the sum of its 11 seeds. Each seed is one of a million, so
// two walks have the same sum about once in three million. That's enough, since a mark only has to
// tell its walk from the few that were added after it, and a mix-up only puts a late walk out of
// order.
pub type Mark = Int

fn mark_of(walk: Walk) -> Mark { walk.stops.sum(stop => stop.seed) }

pub fn Notebook.last_mark(self) -> Mark? { mark_of(try @walks.last()) }

// The place just after the walk with this mark, or the end if that walk has since been damaged.
pub fn Notebook.place_after(self, after: Mark?) -> Size {
  claim result <= @walks.size
  claim if after == @last_mark() { result == @walks.size }

  mark = after else return 0
  at = @walks.find_last_where(walk => mark_of(walk) == mark) else return @walks.size
  at + 1
}

// The walk goes `after` the one that was last when she finished it. Adding a finished walk also
// ends her notice of damage, wherever it goes.
pub fn Notebook.add(edit self, walk: Walk, after: Mark?) {
  spec at = old @place_after(after)
  claim @walks
    == if walk.is_home() { (old @walks)[..at] + [walk] + (old @walks)[at..] } else { old @walks }
  claim @damaged_count == if walk.is_home() { 0 } else { old @damaged_count }
  claim @is_unreadable == (old @is_unreadable and not walk.is_home())

  if not walk.is_home() { return }
  @walks.insert(@place_after(after), walk)
  (@damaged_count, @is_unreadable) = (0, false)
}

// However late a walk is added, its place is after all that she had finished, and before all that
// she has finished since.
pub proof fn a_late_walk_keeps_its_place(then: Notebook, since: [Walk], now: Notebook) {
  require now.walks == then.walks + since
  require every walk in since { mark_of(walk) != then.last_mark() }
  claim now.place_after(then.last_mark()) == then.walks.size
}
