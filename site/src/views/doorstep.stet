// What she finds at the door: all her embers on one gray strip.
import icons { Icon }
import ../game
import ../paint/lineup { Exhibit }
import ../rules/ranking { is_best_yet }
import ../rules/shot { scene_of }
import ../rules/summary { Summary, summarize }
import ../rules/walk { Walk }
import ../rules/wording { signed }
import ./chart { Chart }
import ./close_look { CloseLook }
import ./uncounted_notice { DamageNotice }
import ./ember_row { EmberRow }
import ./notebook { NotebookPage }
import ./stop_table { StopTable }

pub view Doorstep(walk: Walk) {
  live summary = summarize(walk)

  <div class="doorstep">
    <div class="heading">
      <h2 tabindex="-1" autofocus>{@summary.headline()}</h2>
      <button class="primary" on.click={game.borrow_coal()}>"Walk again"</button>
    </div>
    if is_best_yet(game.walks, walk) {
      <p class="best"><Icon name={icons.trophy}/>"Your best walk yet"</p>
    }
    <DamageNotice/>
    <Strip walk={walk}/>
    <Figures walk={walk} summary={@summary}/>
    <StopTable walk={walk}/>
    // If no scenery pushed her, this begins with the first that she met.
    <CloseLook walk={walk} first={@summary.strongest else 1}/>
    <NotebookPage walks={game.walks}/>
  </div>
}

view Strip(walk: Walk) {
  var shows_scenery = false

  live exhibits = [Exhibit { level: walk.target }]
    + walk.stops.map(stop => Exhibit { level: stop.level, scene: scene_of(stop) })

  <figure>
    <figcaption>
      <p>
        "The coal you borrowed, and the ember as you left it at each stop, with its level out of 100."
      </p>
      <label>
        <input type="checkbox" role="switch" checked={edit @shows_scenery}/>"Put the scenery back"
      </label>
    </figcaption>
    <div class="lineup">
      <EmberRow
        class="strip"
        aria-label="All the embers, on one strip"
        exhibits={@exhibits}
        span={140.0}
        shows_scenery={@shows_scenery}
      />
      <ol class="captions">
        <li><b>{walk.target}</b>" "<span>"Borrowed"</span></li>
        for index, stop in walk.stops key index {
          <li><b>{stop.level}</b>" "<span>{stop.background.short_label}</span></li>
        }
      </ol>
    </div>
    <Chart walk={walk}/>
  </figure>
}

view Figures(walk: Walk, summary: Summary) {
  <dl class="stats">
    <div>
      <dt>"Average miss"</dt>
      <dd>{summary.average_miss.to_fixed(1)}</dd>
      <dd>"Levels from the glow you borrowed"</dd>
    </div>
    <div>
      <dt>"Forgetting, by the door"</dt>
      <dd>{signed(summary.forgetting)}</dd>
      <dd>{memory_note(summary.forgetting)}</dd>
    </div>
    <div>
      <dt>"Strongest push"</dt>
      if summary.strongest is some(index) {
        <dd>{signed(walk.reading(index).push)}</dd>
        <dd>"{walk.stops[index].background.label}, at stop {index + 1}"</dd>
      } else {
        <dd>"0"</dd>
        <dd>"No scenery moved you"</dd>
      }
    </div>
  </dl>
}

fn memory_note(forgetting: Int) -> Str {
  if forgetting == 0 { return "You remembered it exactly" }
  if forgetting > 0 { "You remembered it as brighter" } else { "You remembered it as dimmer" }
}
