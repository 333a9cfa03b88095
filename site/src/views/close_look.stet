// One stop again, with the same ember in and out of its scenery, and why that fools the eye.
import ../paint/lineup { Exhibit }
import ../rules/background { Background }
import ../rules/shot { scene_of }
import ../rules/walk { Walk }
import ../rules/wording { push_sentence }
import ./ember_row { EmberRow }

table explanation(background: Background) -> Str {
  :plain         => "This is the wall where you studied the coal."
  :alley         => "Eyes judge a light by what’s around it. In the dark, most people see an ember as brighter than it is."
  :doorway       => "Eyes judge a light by what’s around it. In the glare, most people see an ember as duller than it is."
  :dark_stripe   => "In White’s illusion, a patch on a dark stripe looks brighter, though its long sides touch pale ones."
  :pale_stripe   => "In White’s illusion, a patch on a pale stripe looks duller, though its long sides touch dark ones."
  :shadowed_tile => "The tile behind the ember is the gray of the plain wall. But eyes allow for a shadow, so what’s in one tends to look brighter."
  :lamplit_tile  => "The tile behind the ember is the gray of the plain wall. But eyes allow for a lamp, so what’s under one tends to look duller."
}

// `first` is the stop to begin with.
pub view CloseLook(walk: Walk, first: Size) {
  var chosen: Int = first

  live stop = walk.stops[@chosen]
  live exhibits: List<Exhibit> = [
    Exhibit { level: walk.target },
    Exhibit { level: @stop.level },
    Exhibit { level: @stop.level, scene: scene_of(@stop) },
  ]

  <section class="close-look">
    <header>
      <h3>"A second look"</h3>
      <select aria-label="Stop to look at" value={edit @chosen}>
        for index, other in walk.stops key index {
          if other.background != :plain {
            <option value="{index}">"Stop {index + 1}: {other.background.label}"</option>
          }
        }
      </select>
    </header>
    <p>
      "{explanation(@stop.background)} {push_sentence(@stop.background, walk.reading(@chosen).push)}"
    </p>
    <EmberRow
      key={@chosen}
      class="triptych"
      aria-label="The borrowed coal, your ember on gray, and your ember in its scenery"
      exhibits={@exhibits}
      span={290.0}
      shows_scenery={true}
    />
    <ul>
      <li>"The coal you borrowed: {walk.target}"</li>
      <li>"The ember you left: {@stop.level}"</li>
      <li>"The very same pixels: {@stop.level}"</li>
    </ul>
  </section>
}
