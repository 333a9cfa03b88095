// The list where walkers are chosen, added, renamed and removed.
import icons { Icon }
import widgets/dialog
import ../game
import ../rules/household { Refusal, Walker, max_name_length, max_walkers }
import ../saving

table reason(refusal: Refusal) -> Text {
  :no_name    => "A name can’t be blank."
  :long_name  => "A name can have {max_name_length} characters at most."
  :name_taken => "Another walker already has that name."
  :full       => "There can be {max_walkers} walkers at most."
  :gone       => "That walker has been removed."
  :unsaved    => "This browser wouldn’t save that, so nothing was changed."
}

pub view WalkerList(on.close) {
  <dialog.Dialog class="walkers" aria-label="Walkers" on.close={on.close()}>
    <h2>"Who’s walking?"</h2>
    <ul tabindex="-1">
      for walker in saving.household.walkers key walker.id {
        <Entry
          walker={walker}
          on.choose={
            game.choose(walker.id)
            on.close()
          }
        />
      }
    </ul>
    <Newcomer on.added={on.close()}/>
    <footer>
      <EraseButton/>
      <button on.click={on.close()}>"Close"</button>
    </footer>
  </dialog.Dialog>
}

view Entry(walker: Walker, on.choose) {
  var draft: Text? = none
  var refusal: Refusal? = none

  live is_chosen = walker.id == game.walker.id
  live walk_count = walker.notebook.walks.size.with_noun("walk", "walks")

  fn stop_renaming() {
    (@draft, @refusal) = (none, none)
    Window.focus("rename-{walker.id}")
  }

  fn rename(typed: Str) {
    saving.rename_walker(walker.id, typed) catch refused {
      @refusal = refused
      return
    }

    stop_renaming()
  }

  action ask_to_remove() {
    skip if running

    detail = "{walker.name} has {@walk_count}. The name and the walks will leave this browser."
    if await dialog.confirm(
      "Remove {walker.name}?",
      detail: detail,
      accept: "Remove",
      is_destructive: true,
    ) {
      saving.remove_walker(walker.id) catch refused { @refusal = refused }
    }
  }

  <li>
    if @draft is some(draft) {
      <form on.submit={rename(draft)}>
        <input
          aria-label="New name"
          autocomplete="off"
          autofocus
          value={draft}
          on.input={(@draft, @refusal) = (value, none)}
        />
        <button>"Save"</button>
        <button type="button" class="ghost" on.click={stop_renaming()}>"Cancel"</button>
      </form>
    } else {
      <button
        class="ghost choice"
        aria-label="Choose {walker.name}"
        aria-current={@is_chosen}
        autofocus={@is_chosen}
        on.click={on.choose()}
      >
        <Icon name={if @is_chosen { icons.circle_check } else { icons.circle }}/>
        <bdi>{walker.name}</bdi>
        " "
        <small>{@walk_count}</small>
      </button>
      <button
        id="rename-{walker.id}"
        class="ghost small"
        aria-label="Rename {walker.name}"
        on.click={@draft = walker.name}
      >
        "Rename"
      </button>
      <button class="ghost small" aria-label="Remove {walker.name}" on.click={ask_to_remove()}>
        "Remove"
      </button>
    }
    <Reason refusal={@refusal}/>
  </li>
}

view Newcomer(on.added) {
  var typed = ""
  var refusal: Refusal? = none

  fn add() {
    id = saving.add_walker(@typed) catch refused {
      @refusal = refused
      return
    }

    game.choose(id)
    on.added()
  }

  // Without autocomplete="off", the browser would remember a name after she was removed.
  <form on.submit={add()}>
    <label>
      "Add a walker"
      <input placeholder="Name" autocomplete="off" value={edit @typed} on.input={@refusal = none}/>
    </label>
    <button class="primary">"Add"</button>
  </form>
  <Reason refusal={@refusal}/>
}

view Reason(refusal: Refusal?) {
  if refusal is some(why) { <p class="refusal danger" role="alert">{reason(why)}</p> }
}

action ask_to_erase() {
  skip if running

  detail = "Every walker and every walk will be erased from this browser."
  if await dialog.confirm(
    "Erase everyone?",
    detail: detail,
    accept: "Erase",
    is_destructive: true,
  ) {
    game.erase_everyone()
  }
}

pub view EraseButton() {
  <button class="ghost small" on.click={ask_to_erase()}>"Erase everyone"</button>
}
