// The notices that a walk isn't counted, because it's damaged or its walker was removed.
import icons { Icon }
import ../game

pub view DamageNotice() {
  if damage(game.walker.notebook.is_unreadable, game.walker.notebook.damaged_count) is some(words) {
    <UncountedNotice words={words}/>
  }
}

pub view RemovalNotice() {
  if game.is_walk_uncounted {
    <UncountedNotice words="This walker was removed, so the walk isn’t counted."/>
  }
}

view UncountedNotice(words: Str) {
  <p class="uncounted" role="status"><Icon name={icons.triangle_alert}/>{words}</p>
}

table damage(is_unreadable: Bool, damaged_count: Size) -> Text? {
  true  | _ => "Your saved notebook couldn’t be read."
  false | 0 => none
  false | 1 => "1 saved walk couldn’t be read, and isn’t counted."
  false | _ => "{damaged_count} saved walks couldn’t be read, and aren’t counted."
}
