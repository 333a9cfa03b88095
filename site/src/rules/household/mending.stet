// Reading a saved household, and mending it if its text is damaged.
part of household

// A saved household is read an entry at a time, and an entry a field at a time, so that damage to
// one costs no other.
data Entries is Json { walkers: List<RawJson> }
data SavedId is Json { id: WalkerId }
data SavedName is Json { name: Name }
data SavedNotebook is Json { notebook: RawJson }

// What could be read of one walker.
data Salvage { id: WalkerId?, name: Name?, notebook: Notebook }

// This is none if the text has neither a list of walkers nor a list of walks. The second is a
// notebook from before there were walkers, which becomes Me's.
pub fn read_household(saved: Str) -> Household? {
  if json.try_decode<Household>(saved) is some(undamaged) { return undamaged }
  if json.try_decode<Entries>(saved) is some(entries) and not entries.walkers.is_empty() {
    return mend(entries.walkers.map(entry => salvage(entry.text())))
  }

  Household(notebook: try read_notebook(saved))
}

fn salvage(entry: Str) -> Salvage {
  saved = json.try_decode<SavedNotebook>(entry)
  notebook = if saved is some(found) { read_notebook(found.notebook.text()) } else { none }
  Salvage {
    id: json.try_decode<SavedId>(entry)?.id,
    name: json.try_decode<SavedName>(entry)?.name,
    notebook: notebook else Notebook.unreadable(),
  }
}

// Whoever has no id or name, or has an earlier walker's, is given one that nobody else has.
fn mend(salvaged: [Salvage]) -> Household {
  require not salvaged.is_empty()
  claim result.walkers.size == salvaged.size
  claim every at, saved in salvaged { result.walkers[at].notebook == saved.notebook }
  claim every at, saved in salvaged {
    if saved.name is some(own) and not is_among(own, salvaged[..at]) {
      result.walkers[at].name == own
    }
  }

  var walkers = List<Walker>()
  for at, saved in salvaged {
    invariant walkers.size == at

    // A spare name is nobody's own, so it can't push a later walker out of hers.
    invariant every done, walker in walkers {
      salvaged[done].name == walker.name or not is_among(walker.name, salvaged)
    }

    id = match saved.id {
      some(own) if walkers.all(other => other.id != own) => own
      else => spare_id(salvaged, walkers)
    }

    name = match saved.name {
      some(own) if walkers.all(other => not are_alike(other.name, own)) => own
      else => spare_name(salvaged, walkers)
    }

    walkers.push(Walker { id, name, notebook: saved.notebook })
  }

  Household { walkers }
}

fn spare_id(salvaged: [Salvage], walkers: [Walker]) -> WalkerId {
  var id = first_id + 1
  while salvaged.any(other => other.id == id) or walkers.any(other => other.id == id) { id += 1 }
  id
}

fn spare_name(salvaged: [Salvage], walkers: [Walker]) -> Name {
  claim not is_among(result, salvaged) and walkers.all(other => not are_alike(other.name, result))

  var number = 1
  loop {
    name = Name("Walker {number}")
    if not is_among(name, salvaged) and not walkers.any(other => are_alike(other.name, name)) {
      return name
    }

    number += 1
  }
}

fn is_among(name: Str, salvaged: [Salvage]) -> Bool {
  salvaged.any(other => other.name is some(taken) and are_alike(taken, name))
}
