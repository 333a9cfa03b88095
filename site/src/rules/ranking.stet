// Whose best walk is best. Every finished walk has the same number of stops, so the lowest total
// miss is the lowest average, with no rounding.
import ./household { Walker }
import ./walk { Walk, average_miss }

fn best_miss(walks: [Walk]) -> Int? {
  claim (result is none) == walks.is_empty()
  claim if result is some(best) {
    walks.any(walk => walk.total_miss() == best) and walks.all(walk => best <= walk.total_miss())
  }

  walks.map(walk => walk.total_miss()).min()
}

// Whether this one of her walks beats all that came before it. Another tab may have added more
// since. If she has the very same walk twice, this is about the later.
pub fn is_best_yet(walks: [Walk], walk: Walk) -> Bool {
  claim result == any at in 1..walks.size {
    walks[at] == walk
      and (every later in at + 1..walks.size { walks[later] != walk })
      and every earlier in 0..at { walk.total_miss() < walks[earlier].total_miss() }
  }

  at = walks.find_last_where(other => other == walk) else return false
  best_miss(walks[..at]) is some(best) and walk.total_miss() < best
}

// `at` is her place among the walkers, and `best` is the total miss of her best walk.
pub data Standing { at: Size, best: Int, rank: Int }

pub fn Standing.best_average_miss(self) -> F64 { average_miss(@best) }

pub fn standings(walkers: [Walker]) -> List<Standing> {
  claim every at, walker in walkers {
    result.any(standing => standing.at == at) == not walker.notebook.walks.is_empty()
  }

  claim every standing in result {
    standing.at < walkers.size
      and standing.best == best_miss(walkers[standing.at].notebook.walks)
      and standing.rank == 1 + walkers.count(other => has_beaten(other, standing.best))
  }

  claim every next in 1..result.size {
    (result[next - 1].best, result[next - 1].at) < (result[next].best, result[next].at)
  }

  bests = walkers.map(walker => best_miss(walker.notebook.walks))
  var listed = List<Standing>()
  for at, found in bests {
    invariant every later in 0..listed.size {
      every earlier in 0..later { listed[earlier].at < listed[later].at }
    }

    best = found else continue
    rank = 1 + bests.count(other => other is some(lower) and lower < best)
    listed.push(Standing { at, best, rank })
  }

  listed.sorted_by(standing => (standing.best, standing.at))
}

spec fn has_beaten(walker: Walker, miss: Int) -> Bool {
  walker.notebook.walks.any(walk => walk.total_miss() < miss)
}
