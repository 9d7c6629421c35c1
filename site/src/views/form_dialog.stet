import widgets/dialog
import ../notebook

const other_study = "Another tab has opened a different study. This form was for the one before."

// A form in a dialog. A stray click outside doesn't close it, so what she has typed isn't lost.
// The view that draws this keeps the draft and the problem in its own vars, and is only drawn while
// the form is open. So they start afresh each time, with nothing to reset.
pub view FormDialog(
  title: Str,
  submit: Str,
  problem: Str?,
  on.submit,
  on.close,
  children: view(),
  extra: view(),
) {
  var opened_in = notebook.current.identity
  live is_stale = notebook.current.identity != @opened_in

  <dialog.AlertDialog class="form-dialog" aria-label={title} on.close={on.close()}>
    <form on.submit={if not @is_stale { on.submit() }}>
      <h2>{title}</h2>
      children()
      if @is_stale {
        <p class="alert danger" role="alert">{other_study}</p>
      } else if problem is some(message) {
        <p class="alert danger" role="alert">{message}</p>
      }
      <footer>
        <div class="extra">
          if not @is_stale { extra() }
        </div>
        <button type="button" on.click={on.close()}>"Cancel"</button>
        <button class="primary">{submit}</button>
      </footer>
    </form>
  </dialog.AlertDialog>
}
