import widgets/dialog

// A form in a dialog. A click outside doesn't close it, so a slip can't lose what's been typed.
pub view FormDialog(
  title: Str,
  accept: Str,
  problem: Text?,
  children: view(),
  on.submit,
  on.close,
) {
  <dialog.AlertDialog aria-label={title} on.close={on.close()}>
    <form on.submit={on.submit()}>
      <h2>{title}</h2>
      children()
      if problem is some(message) { <p class="alert danger" role="alert">{message}</p> }
      <footer>
        <button class="primary">{accept}</button>
        <button type="button" on.click={on.close()}>"Cancel"</button>
      </footer>
    </form>
  </dialog.AlertDialog>
}
