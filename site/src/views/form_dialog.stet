import widgets/dialog

// A form in a dialog. A stray click outside doesn't close it, so what she has typed isn't lost.
pub view FormDialog(
  title: Str,
  submit: Str,
  problem: Str?,
  on.submit,
  on.close,
  children: view(),
  extra: view(),
) {
  <dialog.AlertDialog class="form-dialog" aria-label={title} on.close={on.close()}>
    <form on.submit={on.submit()}>
      <h2>{title}</h2>
      children()
      if problem is some(message) { <p class="alert danger" role="alert">{message}</p> }
      <footer>
        <div class="extra">extra()</div>
        <button type="button" on.click={on.close()}>"Cancel"</button>
        <button class="primary">{submit}</button>
      </footer>
    </form>
  </dialog.AlertDialog>
}
