// What's left to chance: first the dice themselves, and then that the page rolls them each time.
import json
import test_tabs
import ./player { accept, go, heading, level_shown, open_game, set_out, start_over }
import ./rules/household { Household }
import ./rules/samples { walk_of }

const roll_count = 6000

// Whether `drawn` has only these values, and each about equally often. The leeway is five standard
// deviations, so fair dice pass whichever random numbers a test gets.
fn is_even(drawn: [Int], values: [Int]) -> Bool {
  share = F64(drawn.size) / F64(values.size)
  drawn.all(value => values.has(value))
    and values.all(value => F64(drawn.count(it => it == value)).is_near(share, 5.0 * share.sqrt()))
}

fn from_to(low: Int, high: Int) -> List<Int> { List.filled_by(high - low + 1, step => low + step) }

test "each glow from 38 to 62 is as likely to be borrowed" {
  expect is_even(List.filled_by(roll_count, _ => Int(roll_target())), from_to(38, 62))
}

test "each gust from 8 to 24 is as likely, in each direction" {
  gusts = List.filled_by(roll_count, _ => Int(roll().gust))
  expect is_even(gusts, from_to(-24, -8) + from_to(8, 24))
}

test "seeds hardly ever repeat" {
  expect Set.of(List.filled_by(roll_count, _ => roll().seed)).size > roll_count - 60
}

test "a tie is broken evenly, however many kinds are in it" {
  tied = each(2..=6)
  expect is_even(
    List.filled_by(roll_count, _ => Int(roll().tie_break % tied)),
    from_to(0, tied - 1),
  )
}

test "new players borrow different glows, and meet different scenery first" with test_tabs {
  set_time_limit(180s)
  tab = open_game()
  var glows = Set<Int>(), first_scenery = Set<Text>()
  for _ in 0..12 {
    go(tab, "Borrow a coal")
    glows.add(level_shown(tab))
    go(tab, "I’ll remember it")
    accept(tab)
    first_scenery.add(heading(tab))
    start_over(tab)
  }

  expect glows.size >= 5 and first_scenery.size >= 3
}

test "a player who walks again isn't lent the glow that she has learned" with test_tabs {
  set_time_limit(120s)
  tab = open_game(walks: [walk_of(50, [50; 11])])
  var glows = Set<Int>()
  for _ in 0..8 {
    tab.click("Your last walk")
    go(tab, "Walk again")
    glows.add(level_shown(tab))
    start_over(tab)
  }

  expect glows.size >= 4
}

test "each stop of each walk has its own seed and its own gust" with test_tabs {
  set_time_limit(180s)
  tab = open_game()
  tab.set_frame_rate(1)
  for start in ["Borrow a coal", "Walk again"] {
    set_out(tab, start: start)
    accept(tab, times: 11)
    go(tab, "Line them up")
  }

  stored = tab.stored(:local, "notebook") else panic("it was saved")
  saved = json.decode<Household>(stored).walkers[0].notebook.walks
  expect Set.of(saved.flat_map(it => it.stops.map(stop => stop.seed))).size == 22

  // She tended nothing, so each ember is as the weather left it.
  for finished in saved {
    expect Set.of(finished.stops.map(stop => (stop.level - finished.target).abs())).size >= 4
  }
}
