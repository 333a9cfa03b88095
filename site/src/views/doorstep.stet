// What she finds at the door: all her embers on one gray strip.
import ../game
import ../paint/lineup { Exhibit }
import ../rules/shot { scene_of }
import ../rules/walk { Walk }
import ./ember_row { EmberRow }
import ./notebook { NotebookPage }

pub view Doorstep(walk: Walk) {
  <div class="doorstep">
    <div class="heading">
      <h2 tabindex="-1" autofocus>"Your embers"</h2>
      <button class="primary" on.click={game.borrow_coal()}>"Walk again"</button>
    </div>
    <Strip walk={walk}/>
    <NotebookPage walks={game.walks}/>
  </div>
}

view Strip(walk: Walk) {
  var shows_scenery = false

  live exhibits = [Exhibit { level: walk.target }]
    + walk.stops.map(stop => Exhibit { level: stop.level, scene: scene_of(stop) })

  <figure>
    <figcaption>
      <p>"The coal you borrowed, and then the ember as you left it at each stop."</p>
      <label>
        <input type="checkbox" role="switch" checked={edit @shows_scenery}/>"Put the scenery back"
      </label>
    </figcaption>
    <EmberRow
      class="strip"
      aria-label="All the embers, in a row"
      exhibits={@exhibits}
      span={140.0}
      shows_scenery={@shows_scenery}
    />
    <ol class="captions">
      <li><b>{walk.target}</b>" "<span>"Borrowed"</span></li>
      for index, stop in walk.stops key index {
        <li><b>{stop.level}</b>" "<span>{stop.background.short_label}</span></li>
      }
    </ol>
  </figure>
}
