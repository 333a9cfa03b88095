// Says that something couldn't be saved. A slot's own notice would outlast a walk's late save.
pub view UnsavedNotice() {
  var is_dismissed = false

  if not @is_dismissed {
    <p class="unsaved" role="alert">
      <span>"Your changes couldn't be saved on this device."</span>
      " "
      <button class="link" on.click={@is_dismissed = true}>"Dismiss"</button>
    </p>
  }
}
