// The page's frame, which shows one screen at a time.
import widgets/dialog
import widgets/shortcuts
import ./game
import ./saving
import ./views/controls { Controls, Welcome }
import ./views/doorstep { Doorstep }
import ./views/street { Street }

// The eraser needs a yes. Besides that, the household is written only by moving on, and to follow
// another tab. That those keep the earlier walks is only tested.
claim before saving.erase_everyone() { dialog.confirm returned true }
claim never uses Storage.set except [saving.erase_everyone, saving.follow_other_tabs, game.move_on]

action ask_to_give_up() {
  skip if running

  detail = "This walk won’t be counted."
  if await dialog.confirm(
    "Give the coal back?",
    detail: detail,
    accept: "Give it back",
    decline: "Keep walking",
  ) {
    game.give_up()
  } else {
    Window.focus("move-on")
  }
}

// Enter presses the main button, which usually has the focus, and does the same when nothing has
// it. If it's held down, it mustn't accept one stop after another.
fn press_enter(event: KeyEvent) {
  if event.repeat { event.prevent_default() } else if event.target_is_self { game.move_on() }
}

view Page() {
  var listener = shortcuts.Listener()

  fn press(event: KeyEvent) {
    if event.key == "Enter" { press_enter(event) }
    if game.outing is not none and @listener.press(event, controls.commands) is some(tending) {
      game.tend(tending)
    }
  }

  <main on.keydown={press(event)}>
    <header>
      <h1>"Carry the Ember Home"</h1>
      if game.outing?.place is some(:lender | :stop(_)) {
        <button class="ghost small" on.click={ask_to_give_up()}>"Start over"</button>
      } else if game.outing is none and game.lined_up is none and not game.walks.is_empty() {
        <button class="ghost small" on.click={game.show_last_walk()}>"Your last walk"</button>
      }
    </header>
    if game.lined_up is some(walk) {
      <Doorstep walk={walk}/>
    } else {
      <div class="play">
        <Street/>
        if game.outing is some(outing) { <Controls outing={outing}/> } else { <Welcome/> }
      </div>
    }
    <dialog.ConfirmDialog/>
  </main>
}
