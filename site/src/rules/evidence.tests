import ./samples { walk_of }

fn in_alleys(effects: List<Int>) -> Evidence { Evidence { background: :alley, effects } }

test "evidence comes from every walk, with its own forgetting taken out" {
  first = walk_of(50, [52, 40, 60, 50, 50, 45, 45, 30, 70, 45, 48])
  second = walk_of(40, [43, 30, 50])
  expect gather([first, second], :alley).effects == [-11, 23, -13]
  expect gather([first, second], :lamplit_tile).effects == [-16]
  expect gather([second], :lamplit_tile).effects == []
}

test "an estimate has the mean, and a margin that narrows as stops agree" {
  expect in_alleys([]).estimate() is none
  expect in_alleys([-8]).estimate() == Estimate { mean: -8.0, margin: 10.0 }
  expect in_alleys([-8, -8]).estimate() == Estimate { mean: -8.0, margin: 5.0 }

  // The squared deviations add up to 24, and with the assumed 25 that's 49.
  expect in_alleys([-6, -6, 0]).uncertainty() == (false, 54444)
}

test "a verdict needs two stops, and an effect that's beyond the margin" {
  expect in_alleys([]).verdict() == :untried
  expect in_alleys([-30]).verdict() == :unclear
  expect in_alleys([-5, -5]).verdict() == :unclear
  expect in_alleys([-30, 10]).verdict() == :unclear
  expect in_alleys([-6, -6]).verdict() == :looks_brighter
  expect in_alleys([6, 6]).verdict() == :looks_dimmer
}

test "the variance is the textbook one" (samples: List<i8>) {
  effects = samples.map(it => Int(it))
  if effects.is_empty() { return }
  count = F64(effects.size)
  mean = F64(effects.sum()) / count
  var squares = 25.0
  for effect in effects { squares += (F64(effect) - mean).powi(2) }
  expect (F64(variance(effects)) - 10_000.0 * squares / count / count).abs() < 1.001
}

test "kinds that haven't been tried are the least certain" {
  expect least_certain([]) == kinds
  wild = walk_of(50, [50, 0, 100, 0, 100], route: [:alley, :alley, :doorway, :dark_stripe])
  expect least_certain([wild]) == [:pale_stripe, :shadowed_tile, :lamplit_tile]
}

test "then it's those with the fewest stops, unless another's stops disagree" {
  steady = walk_of(50, [50, 42, 58, 45, 55, 50, 47, 53, 42, 58, 50])
  expect least_certain([steady]) == [:dark_stripe, :pale_stripe, :shadowed_tile, :lamplit_tile]
  erratic = walk_of(50, [50, 42, 58, 45, 55, 50, 47, 53, 42, 40, 50])
  expect least_certain([erratic]) == [:doorway]
}
