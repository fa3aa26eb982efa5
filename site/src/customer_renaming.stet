// The dialog that renames a customer, and what the screen says afterwards.
import widgets/dialog
import ../../share/details { Name }
import ../../src/account { Me }
import ../../src/customers { Renaming }
import ./layout { Field }
import ./wording { our_name }

pub view RenameDialog(me: Me, customer: Text, on.send: Name, on.close) {
  fn send(name: Name) {
    await on.send(name)
    await on.close()
  }

  <dialog.AlertDialog aria-label="Rename a customer" on.close={on.close()}>
    <h2>"Rename {customer}"</h2>
    // allow(unchecked-edit): The old name is sent as a Seen, so a stale rename is refused.
    <form on.submit={await send(form)}>
      <Field label="New name" name="name" value={customer} required/>
      <p class="muted">
        "This renames all the shipments that {our_name(me)} booked for this customer, apart from any with a proposal waiting. Closed statements keep the name that they have."
      </p>
      <footer>
        <button type="button" on.click={on.close()}>"Cancel"</button>
        <button class="primary">"Rename"</button>
      </footer>
    </form>
  </dialog.AlertDialog>
}

pub view RenamingNotice(outcome: Renaming) {
  <section class="notice renaming" class.complete={outcome.left.is_empty()} role="status">
    <div>
      <h2>"Renamed the customer on {outcome.renamed.with_noun("shipment", "shipments")}"</h2>
      if not outcome.left.is_empty() {
        <p>"Not renamed, since a proposal is waiting:"</p>
        <p class="row">
          for left in outcome.left { <a href="/shipments/{left.id}">{left.reference}</a> }
        </p>
      }
    </div>
  </section>
}
