import ./samples { household_of, walk_missing_by }

// Each walker is given by her walks' total misses. The answer has each one's place, and her rank.
fn ranked(totals: List<List<Int>>) -> List<(Int, Int)> {
  names = ["Ana", "Ben", "Cy", "Dee"]
  household = household_of(
    List.filled_by(totals.size, at => (names[at], totals[at].map(total => walk_missing_by(total))))
  )
  standings(household.walkers).map(standing => (Int(standing.at), standing.rank))
}

test ranked {
  [[]]                         => []
  [[28], [27], [27]]           => [(1, 1), (2, 1), (0, 3)]
  [[28, 26, 40], [27], [27]]   => [(0, 1), (1, 2), (2, 2)]
  [[], [30], [], [12]]         => [(3, 1), (1, 2)]
  [[20], [20, 20], [20], [19]] => [(3, 1), (0, 2), (1, 2), (2, 2)]
}

test "a walk is her best yet only if it beats all before it, whatever came after" {
  walks = [30, 28, 29, 27, 12].map(total => walk_missing_by(total))
  expect walks.map(walk => is_best_yet(walks, walk)) == [false, true, false, true, true]
  expect not is_best_yet(walks + [walks[4]], walks[4]) and not is_best_yet([], walks[0])
}
