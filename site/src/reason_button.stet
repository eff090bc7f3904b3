// A button that asks for a reason, before something that stays on the record and can't be undone.
import widgets/dialog
import ../../src/record { Reason }

// The dialog asks "{question}?", with `children` to say what will follow. It stays open until it's
// canceled, or the caller stops drawing the button.
pub view ReasonButton(
  label: Text,
  question: Text,
  accept: Text,
  children: view(),
  on.accept: Reason,
  ...button,
) {
  var is_asking = false

  fn send(reason: Reason) { await on.accept(reason) }

  <button ... on.click={@is_asking = true}>{label}</button>
  if @is_asking {
    <dialog.Dialog aria-label={question} on.close={@is_asking = false}>
      <form on.submit={await send(form)}>
        <h2>"{question}?"</h2>
        <p>children()</p>
        <div><label>"Reason" <textarea name="reason" required autofocus></textarea></label></div>
        <footer>
          <button type="button" on.click={@is_asking = false}>"Cancel"</button>
          <button class="danger">{accept}</button>
        </footer>
      </form>
    </dialog.Dialog>
  }
}
