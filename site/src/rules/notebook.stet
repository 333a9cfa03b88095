// The walks that this player has finished, oldest first.
import json { Json, RawJson }
import ./walk { Walk }

// `damaged_count` is how many saved walks were left out when it was read.
pub type Notebook { pub readonly walks: List<Walk>, pub readonly damaged_count: Size = 0 }
  claim every walk in @walks { walk.is_home() }

pub Notebook is Json { skip damaged_count }

// A saved notebook whose walks are still text, so that each can be judged by itself.
data Entries is Json { walks: List<RawJson> }

pub fn Notebook.new() -> Notebook { Notebook { walks: [] } }

// This is none if the text isn't a list of walks at all.
pub fn read_notebook(saved: Str) -> Notebook? {
  if json.try_decode<Notebook>(saved) is some(undamaged) { return undamaged }
  entries = try json.try_decode<Entries>(saved)
  keep_sound_walks(entries.walks.map(entry => Text(entry.text())))
}

fn keep_sound_walks(entries: [Text]) -> Notebook {
  claim result.walks == entries.filter_map(entry => sound_walk(entry))
  claim result.damaged_count == entries.count(entry => sound_walk(entry) is none)

  walks = entries.filter_map(entry => sound_walk(entry))
  Notebook { walks, damaged_count: entries.size - walks.size }
}

fn sound_walk(entry: Str) -> Walk? {
  // Nothing is repaired, and no finished walk that keeps the rules is refused.
  claim if result is some(walk) { json.means(entry, walk) and walk.is_home() }
  claim every walk: Walk {
    if json.means(entry, walk) and walk.is_home() { result == walk }
  }

  walk = try json.try_decode<Walk>(entry)
  if walk.is_home() { walk } else { none }
}

// The damaged walks aren't saved again, so a new walk ends the notice about them.
pub fn Notebook.add(edit self, walk: Walk) {
  claim @walks == if walk.is_home() { old @walks + [walk] } else { old @walks }
  claim @damaged_count == if walk.is_home() { 0 } else { old @damaged_count }

  if not walk.is_home() { return }
  @walks.push(walk)
  @damaged_count = 0
}
