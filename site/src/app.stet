// The page's frame, which shows one screen at a time.
import widgets/dialog
import widgets/shortcuts
import ./game
import ./saving
import ./views/controls { Controls, Welcome }
import ./views/doorstep { Doorstep }
import ./views/street { Street }
import ./views/unsaved_notice { UnsavedNotice }
import ./views/walker_bar { WalkerBar }

// Erasing and removing each need a yes.
claim before saving.erase_everyone() { dialog.confirm returned true }
claim before saving.remove_walker(_) { dialog.confirm returned true }

// Nothing else writes to the browser. That these start from what's saved is only tested.
claim never uses Storage.set except [
  game.choose,
  saving.add_walker,
  saving.erase_everyone,
  saving.follow_other_tabs,
  saving.record,
  saving.remove_walker,
  saving.rename_walker,
]

claim never uses saving.record except [game.move_on]

action ask_to_give_up() {
  skip if running

  detail = "This walk won’t be counted."
  if await dialog.confirm(
    "Give the coal back?",
    detail: detail,
    accept: "Give it back",
    decline: "Keep walking",
  ) {
    game.give_up()
  } else {
    Window.focus("move-on")
  }
}

// Enter presses the main button, which usually has the focus, and does the same when nothing has
// it. If it's held down, it mustn't accept one stop after another.
fn press_enter(event: KeyEvent) {
  if event.repeat { event.prevent_default() } else if event.target_is_self { game.move_on() }
}

view Page() {
  var listener = shortcuts.Listener()

  fn press(event: KeyEvent) {
    if event.key == "Enter" { press_enter(event) }
    if game.outing is none { return }
    match @listener.press(event, controls.commands) {
      some(:tend(tending)) => game.tend(tending)
      // A key that went down on the way mustn't turn her round as she arrives.
      some(:go_back) => if not event.repeat { game.go_back() }
      none => {}
    }
  }

  <main class.walking={game.outing is not none} on.keydown={press(event)}>
    <header>
      <h1>"Carry the Ember Home"</h1>
      if game.outing?.place is some(:lender | :stop(_)) {
        <button class="ghost small" on.click={ask_to_give_up()}>"Start over"</button>
      } else if game.outing is none {
        <WalkerBar/>
      }
    </header>
    if game.lined_up is some(walk) {
      <Doorstep walk={walk}/>
    } else {
      <div class="play">
        <Street/>
        if game.outing is some(outing) { <Controls outing={outing}/> } else { <Welcome/> }
      </div>
    }
    if game.has_unsaved { <UnsavedNotice/> }
    <dialog.ConfirmDialog/>
  </main>
}
