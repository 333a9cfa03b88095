import ./samples { walk_of }

fn in_alleys(pushes: List<Int>) -> Evidence { Evidence { background: :alley, pushes } }

test "evidence comes from every walk, with its own forgetting taken out" {
  first = walk_of(50, [52, 40, 60, 50, 50, 45, 45, 30, 70, 45, 48])
  second = walk_of(40, [43, 30, 50])
  expect gather([first, second], :alley).pushes == [-11, 23, -13]
  expect gather([first, second], :lamplit_tile).pushes == [-16]
  expect gather([second], :lamplit_tile).pushes == []
}

test "an estimate has the mean, and a margin that narrows as stops agree" {
  expect in_alleys([]).estimate() is none
  expect in_alleys([-8]).estimate() == Estimate { mean: -8.0, margin: 20.0 }
  expect in_alleys([-8, -8]).estimate() == Estimate { mean: -8.0, margin: 10.0 }
}

test "a firm verdict needs three stops, and a push that's beyond the margin" {
  expect in_alleys([-7, -7, -7]).verdict() == :looks_brighter
  expect in_alleys([6, 6, 6, 6]).verdict() == :looks_dimmer
  expect in_alleys([-5, -5, -5, -5]).verdict() == :perhaps_brighter
  expect in_alleys([60, 60]).verdict() == :perhaps_dimmer
}

test "a hint needs two stops, and a push that's beyond half the margin" {
  expect in_alleys([]).verdict() == :untried
  expect in_alleys([-30]).verdict() == :unclear
  expect in_alleys([-5, -5]).verdict() == :unclear
  expect in_alleys([-30, 10]).verdict() == :unclear
  expect in_alleys([-6, -6]).verdict() == :perhaps_brighter
  expect in_alleys([6, 6]).verdict() == :perhaps_dimmer
}

test "the verdict agrees with the mean and the margin that are shown" (samples: List<i8>) {
  evidence = in_alleys(samples.map(it => Int(it) % 20 - 5))
  Estimate { mean, margin } = evidence.estimate() else return
  if [margin, margin / 2.0].any(bar => mean.abs().is_near(bar, 1e-9)) { return }
  expected: Verdict = match samples.size {
    stops if stops >= 3 and mean < -margin => :looks_brighter
    stops if stops >= 3 and mean > margin => :looks_dimmer
    stops if stops >= 2 and mean < -margin / 2.0 => :perhaps_brighter
    stops if stops >= 2 and mean > margin / 2.0 => :perhaps_dimmer
    else => :unclear
  }

  expect evidence.verdict() == expected
}

test "kinds that haven't been tried are the least certain" {
  expect least_certain([]) == kinds
  wild = walk_of(50, [50, 0, 100, 0, 100], route: [:alley, :alley, :doorway, :dark_stripe])
  expect least_certain([wild]) == [:pale_stripe, :shadowed_tile, :lamplit_tile]
}

test "then it's those with the fewest stops, unless another's stops disagree" {
  steady = walk_of(50, [50, 42, 58, 45, 55, 50, 47, 53, 42, 58, 50])
  expect least_certain([steady]) == [:dark_stripe, :pale_stripe, :shadowed_tile, :lamplit_tile]
  erratic = walk_of(50, [50, 42, 58, 45, 55, 50, 47, 53, 42, 40, 50])
  expect least_certain([erratic]) == [:doorway]
}

test "kinds that are nearly as uncertain don't tie" {
  // The alley's variance is 1.68800 and the doorway's is 1.68805. The rest have 25/16.
  var walks = List<Walk>()
  for (kind, pushes) in [
    (Background.alley, [0, 0, 1, 1, 5][..]),
    (Background.doorway, [0, 0, 0, 0, 5, 5, 7][..]),
  ] {
    for push in pushes { walks.push(walk_of(50, [50, 50 + push], route: [kind])) }
  }

  for kind in kinds[2..] { walks.push(walk_of(50, [50; 5], route: [kind])) }
  expect least_certain(walks) == [:doorway]
}
