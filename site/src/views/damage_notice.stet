// Says what couldn't be read of the saved notebook, if anything.
import icons { Icon }
import ../game

pub view DamageNotice() {
  if notice(game.is_notebook_unreadable, game.damaged_count) is some(words) {
    <p class="damage" role="status"><Icon name={icons.triangle_alert}/>{words}</p>
  }
}

table notice(is_unreadable: Bool, damaged_count: Size) -> Text? {
  true  | _ => "Your saved notebook couldn’t be read."
  false | 0 => none
  false | 1 => "1 saved walk couldn’t be read, and isn’t counted."
  false | _ => "{damaged_count} saved walks couldn’t be read, and aren’t counted."
}
