// The buttons above the first screen and the results, which begin with who's walking.
import icons { Icon }
import ../game
import ./walkers { WalkerList }

pub view WalkerBar() {
  var is_choosing = false

  <div class="walker-bar">
    <button class="who small" aria-haspopup="dialog" on.click={@is_choosing = true}>
      <span class="role">"Walker: "</span>
      <bdi>{game.walker.name}</bdi>
      <Icon name={icons.chevron_down}/>
    </button>
    if game.lined_up is none and not game.walks.is_empty() {
      <button class="ghost small" on.click={game.show_last_walk()}>"Your last walk"</button>
    }
  </div>
  if @is_choosing { <WalkerList on.close={@is_choosing = false}/> }
}
