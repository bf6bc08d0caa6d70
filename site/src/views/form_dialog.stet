// A short form in a dialog. The caller closes it once the form has been accepted.
import widgets/dialog

pub view FormDialog(
  title: Str,
  accept: Str,
  problem: Text?,
  children: view(),
  on.accept,
  on.close,
) {
  <dialog.AlertDialog aria-label={title} on.close={on.close()}>
    <form on.submit={on.accept()}>
      <h2>{title}</h2>
      children()
      if problem is some(message) { <p class="alert danger" role="alert">{message}</p> }
      <footer>
        <button type="button" on.click={on.close()}>"Cancel"</button>
        <button class="primary">{accept}</button>
      </footer>
    </form>
  </dialog.AlertDialog>
}
