test "the variance of three pushes, worked out by hand" {
  // The squared deviations add up to 24, and with the assumed 25 that's 49, over 3².
  variance = Variance.of([-6, -6, 0])
  expect variance.over * 9 == 49 * variance.under
}

test "the variance is the textbook one" (samples: List<i8>) {
  pushes = samples.map(it => Int(it))
  if pushes.is_empty() { return }
  count = F64(pushes.size)
  mean = F64(pushes.sum()) / count
  var squares = 25.0
  for push in pushes { squares += (F64(push) - mean).powi(2) }
  variance = Variance.of(pushes)
  expect (F64(variance.over) / F64(variance.under)).is_near(squares / count / count, 1e-9)
}

test "more stops than a browser could keep, and the wildest, can still be compared" {
  wild = Variance.of(List.filled_by(100_000, at => if at % 2 == 0 { 100 } else { -100 }))
  steady = Variance.of(List.filled(100_000, 100))
  expect wild.is_at_least(steady) and not steady.is_at_least(wild)
  expect Variance.of([]).is_at_least(wild) and not wild.is_at_least(Variance.of([]))
}
