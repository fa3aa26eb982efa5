// The steps that the notices share: confirming an acceptance, and giving a reason.
import widgets/dialog
import ../../share/reason { Reason }

// Asks the question, and gives back `shown` if the answer is yes. The question's words don't follow
// the screen behind it, so what's sent mustn't either. Pass all of that here, and send what comes
// back.
pub fn confirmed<T: Owned>(
  take shown: T,
  question: Str,
  detail: Str,
  accept: Str = "Accept it",
) -> T? {
  if await dialog.confirm(question, detail: detail, accept: accept) { shown } else { none }
}

// A button opens this, and a ReasonDialog draws it until it's sent or canceled. They're apart so
// that what was typed stays if a colleague's answer takes the button away.
pub helper reason_form() {
  pub var is_open = false

  pub fn open() { @is_open = true }
  pub fn close() { @is_open = false }
}

// Asks for the reason that goes with a request or a refusal.
pub view ReasonDialog(asking: reason_form, title: Text, question: Text, on.send: Reason) {
  fn send(reason: Reason) {
    await on.send(reason)
    asking.close()
  }

  if asking.is_open {
    <dialog.AlertDialog aria-label="Give a reason" on.close={asking.close()}>
      <h2>{title}</h2>
      <form on.submit={await send(form)}>
        <div><label>{question} <textarea name="reason" rows="3" required></textarea></label></div>
        <footer>
          <button type="button" on.click={asking.close()}>"Cancel"</button>
          <button class="primary">"Send"</button>
        </footer>
      </form>
    </dialog.AlertDialog>
  }
}
