// Says which walks aren't counted, if any.
import icons { Icon }
import ../game

pub view DamageNotice() {
  if notice(game.walker.notebook.is_unreadable, game.walker.notebook.damaged_count) is some(words) {
    <Warning words={words}/>
  }
}

pub view RemovalNotice() {
  if game.is_walk_uncounted {
    <Warning words="This walker was removed, so the walk isn’t counted."/>
  }
}

view Warning(words: Str) {
  <p class="damage" role="status"><Icon name={icons.triangle_alert}/>{words}</p>
}

table notice(is_unreadable: Bool, damaged_count: Size) -> Text? {
  true  | _ => "Your saved notebook couldn’t be read."
  false | 0 => none
  false | 1 => "1 saved walk couldn’t be read, and isn’t counted."
  false | _ => "{damaged_count} saved walks couldn’t be read, and aren’t counted."
}
