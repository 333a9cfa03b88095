// The buttons above the first screen and the results, which begin with who's walking.
import icons { Icon }
import ../game
import ../saving
import ./compare { Comparison }
import ./walkers { WalkerList }

pub view WalkerBar() {
  var is_choosing = false
  var is_comparing = false

  live can_compare = saving.household.walkers.count(it => not it.notebook.walks.is_empty()) >= 2

  <div class="walker-bar">
    <button class="who small" aria-haspopup="dialog" on.click={@is_choosing = true}>
      <span class="role">"Walker: "</span>
      <bdi>{game.walker.name}</bdi>
      <Icon name={icons.chevron_down}/>
    </button>
    if @can_compare {
      <button class="ghost small" on.click={@is_comparing = true}>"Compare eyes"</button>
    }
    if game.lined_up is none and not game.walks.is_empty() {
      <button class="ghost small" on.click={game.show_last_walk()}>"Your last walk"</button>
    }
  </div>
  if @is_choosing { <WalkerList on.close={@is_choosing = false}/> }
  if @is_comparing {
    <Comparison walkers={saving.household.walkers} on.close={@is_comparing = false}/>
  }
}
