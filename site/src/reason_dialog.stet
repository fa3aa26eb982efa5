// Asks for the reason that goes with a request or a refusal.
import widgets/dialog
import ../../share/reason { Reason }

pub view ReasonDialog(title: Text, question: Text, on.send: Reason, on.close) {
  fn send(reason: Reason) {
    await on.send(reason)
    await on.close()
  }

  <dialog.AlertDialog aria-label="Give a reason" on.close={on.close()}>
    <h2>{title}</h2>
    <form on.submit={await send(form)}>
      <div><label>{question} <textarea name="reason" rows="3" required></textarea></label></div>
      <footer>
        <button type="button" on.click={on.close()}>"Cancel"</button>
        <button class="primary">"Send"</button>
      </footer>
    </form>
  </dialog.AlertDialog>
}
