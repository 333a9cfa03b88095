// The words and buttons under the street.
import icons { Icon }
import widgets/shortcuts { Command, KeyCaps }
import ../game
import ../rules/glow { Tending, is_at_limit }
import ../rules/outing { Outing }
import ../rules/walk { Stop, stop_count }
import ./uncounted_notice { DamageNotice, RemovalNotice }

const time_before_repeat = 350ms
const time_between_repeats = 60ms

pub type Shortcut = tend(Tending) | go_back

pub const commands: List<Command<Shortcut>> = [
  Command { id: :tend(:shade), label: "Shade", keys: "left" },
  Command { id: :tend(:shade), label: "Shade", keys: "down" },
  Command { id: :tend(:fan), label: "Fan", keys: "right" },
  Command { id: :tend(:fan), label: "Fan", keys: "up" },
  Command { id: :go_back, label: "Back", keys: "backspace" },
]

pub view Welcome() {
  <div class="controls">
    <div class="prompt">
      <RemovalNotice/>
      <DamageNotice/>
      <h2>"This coal never changes. Does it look that way?"</h2>
      <p class="advice">
        "Your stove has gone out. Borrow a coal, learn its glow, and keep it just that bright through {stop_count} stops in the rain. Then see what the street did to your eyes."
      </p>
    </div>
    <div class="buttons">
      // An Enter that was meant for the walk that has just ended mustn't start another walker's.
      <button class="primary" autofocus={not game.is_walk_uncounted} on.click={game.borrow_coal()}>
        "Borrow a coal"
      </button>
    </div>
  </div>
}

pub view Controls(outing: Outing) {
  live (title, advice) = words(outing, game.is_walking)

  <div class="controls">
    <div class="prompt" role="status"><h2>{@title}</h2><p class="advice">{@advice}</p></div>
    // The key starts the buttons afresh at each place, so a press never carries over to the next.
    <div class="buttons" key={outing.walk.stops.size}>
      if outing.can_go_back() {
        <button class="back" disabled={game.is_walking} on.click={game.go_back()}>
          "Back"
          <span class="keys" aria-hidden="true"><KeyCaps keys="backspace"/></span>
        </button>
      }
      if outing.place is :stop(_) {
        <TendButton tending={:shade}/>
        <TendButton tending={:fan}/>
      }
      <button
        id="move-on"
        class="primary"
        disabled={game.is_walking}
        autofocus={not game.is_walking}
        on.click={game.move_on()}
      >
        match outing.place {
          :lender => "I’ll remember it"
          :stop(_) => "That’s the glow"
          :door => "Line them up"
        }
        <span class="keys" aria-hidden="true"><KeyCaps keys="enter"/></span>
      </button>
    </div>
  </div>
}

fn words(outing: Outing, is_walking: Bool) -> (Text, Text) {
  match outing.place {
    :lender if is_walking => ("Off to the neighbor’s…", "There’s a coal to spare.")
    :lender =>
      ("Study this glow.", "Take your time. You won’t be shown it again until you’re home.")
    :stop(_) if is_walking and outing.way_back is :taken(_, _) =>
      ("Walking back…", "The ember will be as you left it.")
    :stop(_) if is_walking => ("Walking on…", "Wind and rain are getting at the coal.")
    :stop(here) => (
      "Stop {outing.walk.stops.size + 1} of {stop_count}: {here.background.label}",
      advice_at(here),
    )
    :door if is_walking => ("Nearly home…", "There’s your door.")
    :door => (
      "You’re home.",
      "You chose {stop_count} glows, and each looked right at the time. Are they alike?",
    )
  }
}

// None of these says which way the ember has gone, or which way the scenery pushes.
fn advice_at(stop: Stop) -> Text {
  if is_at_limit(stop.level, :fan) { return "It won’t burn any brighter than this." }
  if is_at_limit(stop.level, :shade) { return "It won’t go any dimmer than this." }
  "Fan or shade it back to the glow that you borrowed. Hold to go faster."
}

// A click is one level, and a long press goes on until it's let go.
view TendButton(tending: Tending) {
  var is_held = false
  var has_repeated = false

  task repeat {
    run while @is_held

    await sleep(time_before_repeat)
    @has_repeated = true
    loop {
      game.tend(tending)
      await sleep(time_between_repeats)
    }
  }

  // A button that's let go in another window is never reported.
  task let_go_on_blur {
    run while @is_held

    await Window.wait_for(["blur"])
    @is_held = false
  }

  <button
    class="tend"
    disabled={not game.can_tend}
    on.pointerdown={(@is_held, @has_repeated) = (event.button == 0 and game.can_tend, false)}
    on.pointerup={@is_held = false}
    on.pointerleave={@is_held = false}
    on.pointercancel={@is_held = false}
    on.click={if event.click_count == 0 or not @has_repeated { game.tend(tending) }}
    // The focus stays on the main button, so Enter still accepts the glow after a click here.
    on.mousedown={event.prevent_default()}
    on.contextmenu={event.prevent_default()}
  >
    match tending {
      :shade => {
        <Icon name={icons.umbrella}/>
        "Shade"
        <span class="keys" aria-hidden="true"><KeyCaps keys="left"/></span>
      }
      :fan => {
        <Icon name={icons.wind}/>
        "Fan"
        <span class="keys" aria-hidden="true"><KeyCaps keys="right"/></span>
      }
    }
  </button>
}
