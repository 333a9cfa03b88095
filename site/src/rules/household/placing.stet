// Putting a finished walk in its borrower's notebook, however late it comes.
part of household

// A walk on its way to its borrower's notebook, where it goes `after` the one that was last when
// she finished it.
pub data Arrival { borrower: WalkerId, after: Mark?, walk: Walk }
pub Arrival is Json

// For a walk that she has just finished.
pub fn Household.arrival(self, borrower: WalkerId, walk: Walk) -> Arrival {
  claim result.borrower == borrower and result.walk == walk
  claim every walker in @walkers {
    if walker.id == borrower { result.after == walker.notebook.last_mark() }
  }

  Arrival { borrower, after: @walker_or_earliest(borrower).notebook.last_mark(), walk }
}

// The walk goes in the borrower's notebook, or in none if she has been removed.
pub fn Household.record(edit self, arrival: Arrival) {
  claim @walkers.size == old @walkers.size
  claim every at, was in old @walkers {
    if was.id != arrival.borrower { @walkers[at] == was }
  }

  claim every at, was in old @walkers {
    if was.id == arrival.borrower and arrival.walk.is_home() {
      (walks, place) = (was.notebook.walks, was.notebook.place_after(arrival.after))
      @walkers[at].id == was.id
        and @walkers[at].name == was.name
        and @walkers[at].notebook.walks == walks[..place] + [arrival.walk] + walks[place..]
    }
  }

  at = @walkers.find_where(walker => walker.id == arrival.borrower) else return
  @walkers[at].notebook.add(arrival.walk, arrival.after)
}

// A walk that's moving into the household is stored in two places for a moment. It's known by its
// stops, whose seeds are too many to be drawn twice.
pub fn Household.record_once(edit self, arrival: Arrival) {
  claim @walkers.size == old @walkers.size
  claim every at, was in old @walkers {
    if was.id != arrival.borrower or was.notebook.walks.has(arrival.walk) {
      @walkers[at] == was
    } else if arrival.walk.is_home() {
      @walkers[at].notebook.walks.has(arrival.walk)
        and @walkers[at].notebook.walks.size == was.notebook.walks.size + 1
    }
  }

  if not @walker_or_earliest(arrival.borrower).notebook.walks.has(arrival.walk) { @record(arrival) }
}
