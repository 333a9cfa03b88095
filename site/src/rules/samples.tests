// Walks for tests to use.
import ./background { Background, kinds }
import ./glow { Level }
import ./walk { Stop, Target, Walk, is_plain_stop }

// A walk on which the ember was left at these levels. Its scenery goes round `route` in order.
pub fn walk_of(target: Target, levels: [Level], route: [Background] = kinds) -> Walk {
  var made = Walk(target), seen = 0
  for index, level in levels {
    if is_plain_stop(index) {
      made.leave(Stop { background: :plain, seed: index, level })
    } else {
      made.leave(Stop { background: route[seen % route.size], seed: index, level })
      seen += 1
    }
  }

  made
}
