// The walks that this player has finished, oldest first.
import json { Json }
import ./walk { Walk }

pub type Notebook { pub readonly walks: List<Walk> }
  claim every walk in @walks { walk.is_home() }

pub Notebook is Json

pub fn Notebook.new() -> Notebook { Notebook { walks: [] } }

pub fn Notebook.add(edit self, walk: Walk) {
  claim @walks == if walk.is_home() { old @walks + [walk] } else { old @walks }

  if walk.is_home() { @walks.push(walk) }
}
