// The dialogs that book a shipment and change its details.
import editing { Draft }
import icons { Icon }
import router
import widgets/dialog
import ../../share/details { Details, Mode }
import ../../src/account { Me }
import ../../src/bookings
import ../../src/shipments { ShipmentFile }
import ./layout { Field }
import ./wording { their_name }

pub view BookButton() {
  var is_open = false

  <button class="primary" on.click={@is_open = true}>
    <Icon name={icons.plus}/>"Book a shipment"
  </button>
  if @is_open { <BookingDialog on.close={@is_open = false}/> }
}

view BookingDialog(on.close) {
  var draft = Draft<Details>.blank()

  <dialog.AlertDialog aria-label="New shipment" on.close={on.close()}>
    <h2>"New shipment"</h2>
    <form
      edits={edit @draft}
      key={1}
      on.submit={
        id = await Server.bookings.add(form)
        router.push("/shipments/{id}")
      }
    >
      <DetailsFields draft={edit @draft}/>
      <footer>
        <button type="button" on.click={on.close()}>"Cancel"</button>
        <button class="primary">"Book it"</button>
      </footer>
    </form>
  </dialog.AlertDialog>
}

pub view DetailsDialog(me: Me, file: ShipmentFile, on.close) {
  var draft = Draft.of(file.details)
  live will_wait = file.is_deal_fixed and @draft.value()?.has_same_deal(file.details) == false

  <dialog.AlertDialog aria-label="Shipment details" on.close={on.close()}>
    <h2>"Shipment details"</h2>
    <form
      edits={edit @draft}
      key={file.id}
      on.submit={
        await Server.bookings.update(file.id, form)
        on.close()
      }
    >
      <DetailsFields draft={edit @draft}/>
      if file.is_deal_fixed {
        <p class="muted">
          "{their_name(me)} has entered figures or accepted your quote, so an edit of the mode, the route or the month waits for it to accept."
        </p>
      }
      if file.proposal is not none {
        <p class="muted">"Any edit ends the proposal that's waiting."</p>
      }
      <footer>
        <button type="button" on.click={on.close()}>"Cancel"</button>
        <button class="primary">
          if @will_wait { "Propose" } else { "Save" }
        </button>
      </footer>
    </form>
  </dialog.AlertDialog>
}

view DetailsFields(edit draft: Draft<Details>) {
  <div class="pairs">
    <Field
      label="Reference"
      value={edit @draft.reference}
      placeholder="Bill of lading or job"
      required
    />
    <Field label="Customer" value={edit @draft.customer} required/>
    <Field label="From" value={edit @draft.origin} required/>
    <Field label="To" value={edit @draft.destination} required/>
    <Field label="Departure" type="date" value={edit @draft.departs_on} required/>
    <label>
      "Mode"
      <select value={edit @draft.mode}>
        for mode in Mode.all { <option value={mode.name}>{mode.title}</option> }
      </select>
    </label>
  </div>
}
