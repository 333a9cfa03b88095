import ./samples { walk_of }

test "misses in opposite directions don't cancel, and a push isn't the same as a miss" {
  // The ninth stop has the widest miss, but most of that is forgetting.
  walk = walk_of(50, [50, 41, 55, 50, 50, 50, 50, 54, 62, 58, 60])
  expect summarize(walk) == Summary { average_miss: 48.0 / 11.0, forgetting: 10, strongest: 1 }
  expect summarize(walk).headline() == "The stove catches, with a little coaxing."
}

test "a perfect walk has no strongest push" {
  summary = summarize(walk_of(44, [44; 11]))
  expect summary == Summary { average_miss: 0.0, forgetting: 0, strongest: none }
  expect summary.headline() == "The stove catches at once."
}

fn headline_for(average_miss: F64) -> Text {
  Summary { average_miss, forgetting: 0, strongest: none }.headline()
}

test headline_for {
  3.0  => "The stove catches at once."
  3.1  => "The stove catches, with a little coaxing."
  7.0  => "The stove catches, with a little coaxing."
  7.1  => "The stove smokes a while, and then catches."
  12.0 => "The stove smokes a while, and then catches."
  12.1 => "The stove catches at last, but it’s hardly the same coal."
}
