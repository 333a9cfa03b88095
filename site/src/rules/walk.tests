import json
import ./samples { walk_of }

test "forgetting slides from each plain stop to the next" {
  walk = walk_of(50, [52, 40, 60, 50, 50, 45, 45, 30, 70, 45, 48])
  expect walk.readings().map(it => it.miss) == [2, -10, 10, 0, 0, -5, -5, -20, 20, -5, -2]
  expect walk.readings().map(it => it.forgetting) == [2, 1, -1, -2, -4, -5, -4, -4, -3, -3, -2]
  expect walk.readings().map(it => it.push) == [0, -11, 11, 2, 4, 0, -1, -16, 23, -2, 0]
}

test "until the next plain stop, forgetting stays where it was last measured" {
  walk = walk_of(40, [43, 30, 50])
  expect walk.readings().map(it => it.forgetting) == [3, 3, 3]
  expect walk.readings().map(it => it.push) == [0, -13, 7]
}

test "the middle plain stop redraws the line behind it, and isn't followed past it" {
  expect walk_of(50, [50, 44, 44, 44, 44]).readings().map(it => it.forgetting) == [0, 0, 0, 0, 0]
  walk = walk_of(50, [50, 44, 44, 44, 44, 40, 30, 60])
  expect walk.readings().map(it => it.forgetting) == [0, -2, -4, -6, -8, -10, -10, -10]
  expect walk.readings().map(it => it.push) == [0, -4, -2, 0, 2, 0, -10, 20]
}

test "a walk that has only begun has no readings" {
  expect Walk(50).readings().is_empty() and not Walk(50).is_home()
}

test "a walk is read back as it was saved, unless it has lost its plain stops" {
  walk = walk_of(50, [52, 40, 60])
  saved = json.encode(walk)
  expect json.try_decode<Walk>(saved) == walk
  expect json.try_decode<Walk>(saved.replace("plain", "alley")) is none
}
