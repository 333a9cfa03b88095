// Walks that were saved late, each under a key of its own. No other tab writes that key, so saving
// one can't undo anything. They move into the household when someone next saves that.
import json { Json }
import ./rules/household { Arrival }

pub const prefix = "notebook.late."

// `turn` gives the order in which they were saved.
data Saved { turn: Int, late: Arrival }
Saved is Json { is_saved = true }

pub type LateWalk { key: Text, turn: Int, pub readonly arrival: Arrival }
  claim @key.starts_with(prefix)

// They're in the order that they were saved, without any that can't be read.
pub fn read_all() -> List<LateWalk> {
  var found = List<LateWalk>()
  for key in Storage.keys(:local) {
    if not key.starts_with(prefix) { continue }
    saved = json.try_decode<Saved>(Storage.get(:local, key) else continue) else continue
    found.push(LateWalk { key, turn: saved.turn, arrival: saved.late })
  }

  found.sorted_by(late_walk => late_walk.turn)
}

// Returns false if there's no room.
pub fn add(arrival: Arrival) -> Bool {
  claim before Storage.set(_, key, _) { key.starts_with("notebook.late.") }

  turn = (read_all().last()?.turn else 0) + 1
  Storage.set(:local, "{prefix}{Random.below(1 << 52)}", json.encode(Saved { turn, late: arrival }))
}

pub fn LateWalk.delete(self) {
  claim before Storage.set(_, key, _) { key.starts_with("notebook.late.") }

  _ = Storage.set(:local, @key, none)
}

// Those that can't be read go too, since there's no telling whose they are.
pub fn delete_all_except(kept: [LateWalk]) {
  claim last Storage.keys(:local) returned keys and every key in keys {
    if key.starts_with("notebook.late.") and kept.all(late_walk => late_walk.key != key) {
      Storage.set(:local, key, none) called
    }
  }

  for key in Storage.keys(:local) {
    if kept.any(late_walk => late_walk.key == key) { continue }
    if key.starts_with(prefix) { _ = Storage.set(:local, key, none) }
  }
}
