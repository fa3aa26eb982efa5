// One shipment.
import locale
import widgets/dialog
import ../../src/account { Me }
import ../../src/bookings
import ../../src/shipments { ShipmentFile }
import ./booking_forms { DetailsDialog }
import ./layout { Shell }
import ./marks { ModeIcon, StatusBadge }

view ShipmentScreen(id: Text) at "/shipments/{id}" in Shell {
  live me = await Server.account.me()
  live file = await Server.shipments.get(id)

  <title>{@file.details.reference}</title>
  <Heading me={@me} file={@file}/>
}

view Heading(me: Me, file: ShipmentFile) {
  live details = file.details
  var is_editing = false

  <header>
    <hgroup>
      <div class="row">
        <h1>{@details.reference}</h1><StatusBadge me={me} status={file.status}/>
      </div>
      <p class="facts">
        <span><ModeIcon mode={@details.mode}/>{@details.route()}</span>
        <span>{@details.customer}</span>
        <span>"Departs {locale.date(@details.departs_on)}"</span>
        <span>"Booked by {me.terms.name(file.booked_by)}"</span>
      </p>
    </hgroup>
    if file.may_cancel {
      <button
        class="ghost"
        on.click={
          is_sure = await dialog.confirm(
            "Cancel {@details.reference}?",
            detail: "It won't be on any statement. Either office can restore it.",
            accept: "Cancel it",
            decline: "Keep it",
            is_destructive: true,
          )
          if is_sure { await Server.bookings.cancel(file.id) }
        }
      >
        "Cancel shipment"
      </button>
    }
    if file.may_edit_details {
      <button on.click={@is_editing = true}>"Edit details"</button>
    }
    if file.status is :canceled {
      <button on.click={await Server.bookings.restore(file.id)}>"Restore"</button>
    }
  </header>
  if @is_editing {
    <DetailsDialog id={file.id} saved={@details} on.close={@is_editing = false}/>
  }
}
