// One shipment: both offices' figures, and how they're split.
import calls
import locale
import widgets/dialog
import ../../share/split { Split }
import ../../src/account { Me }
import ../../src/bookings
import ../../src/customers { Renaming }
import ../../src/remarks
import ../../src/shipments { ShipmentFile }
import ./activity { Activity }
import ./booking_forms { DetailsDialog }
import ./customer_renaming { RenameDialog, RenamingNotice }
import ./layout { Shell }
import ./marks { ModeIcon, StatusBadge }
import ./overrun_notice { OverrunNotice }
import ./proposal_notice { ProposalNotice }
import ./quote_notice { QuoteNotice }
import ./requote_notice { RequoteNotice }
import ./side_card { SideCard }
import ./wording { month_title, profit_or_loss, their_name, who_owes }
import ./worksheet { Worksheet }

view ShipmentScreen(id: Text) at "/shipments/{id}" in Shell {
  live me = await Server.account.me()
  live file = await Server.shipments.get(id)
  live history = await Server.shipments.history(id)
  live notes = await Server.remarks.notes(id)

  <title>{@file.details.reference}</title>
  <Heading me={@me} file={@file}/>
  if @file.split is some(split) { <Verdict me={@me} file={@file} split={split}/> }
  if @file.proposal is some(waiting) {
    <ProposalNotice
      me={@me}
      file={waiting}
      is_ours={@file.booked_by == @me.office}
      side={@file.ours}
    />
  }
  for side in [@file.theirs, @file.ours] key side.office {
    if side.open_quote is some(open) and @file.status is not :canceled {
      <QuoteNotice me={@me} quote={side.quote} open={open} limit={side.limit}/>
    }
    if side.requote is some(waiting) and side.requote_limit is some(limit) {
      <RequoteNotice me={@me} file={waiting} limit={limit} booking={@file.details}/>
    }
  }
  if @file.theirs.figures.overrun() > 0 { <OverrunNotice me={@me} side={@file.theirs}/> }
  if @file.ours.figures.overrun() > 0 { <OverrunNotice me={@me} side={@file.ours}/> }
  <div class="halves">
    <SideCard me={@me} id={id} side={@file.ours} may_edit={@file.status is not :canceled}/>
    <SideCard me={@me} id={id} side={@file.theirs} may_edit={false}/>
    <section class="stack">
      <h2>"How it's split"</h2>
      if @file.split is some(split) {
        <Worksheet me={@me} split={split}/>
      } else if @file.status is :canceled {
        <p class="empty">"A canceled shipment has nothing to split."</p>
      } else {
        <p class="empty">"The split will show here once both offices have entered figures."</p>
      }
    </section>
    <Activity me={@me} id={id} history={@history} notes={@notes}/>
  </div>
}

view Verdict(me: Me, file: ShipmentFile, split: Split) {
  live due = split.share(me.office).due()
  live is_unaccepted = file.ours.open_quote is not none or file.theirs.open_quote is not none
  live is_provisional = @is_unaccepted or not (file.ours.is_final and file.theirs.is_final)

  <div class="verdict">
    <div>
      if file.next_statement is some(month) {
        settled = file.settled?.share(me.office).due()
        <strong>{who_owes(me, @due - (settled else 0))}</strong>
        <small>
          if settled is none { "This goes on the " } else { "This correction goes on the " }
          <a href="/statements/{month}">"{month_title(month)} statement"</a>
          if @is_provisional { " once both sides are final" }
          if @is_unaccepted { " and both quotes are accepted" }
        </small>
      } else {
        <strong>{who_owes(me, @due, verb: "owed")}</strong>
        <small>"This has been settled. Any correction will go on the next statement"</small>
      }
    </div>
    <span>
      {profit_or_loss(me, split.profit())}
      if @is_provisional { ", on the figures so far" }
    </span>
  </div>
}

view Heading(me: Me, file: ShipmentFile) {
  live details = file.details
  live customer = calls.deciding_on(file.customer)
  var is_editing = false
  var is_renaming = false
  var renaming: Renaming? = none

  fn cancel() {
    is_sure = if file.canceling_needs_consent {
      await dialog.confirm(
        "Propose to cancel {@details.reference}?",
        detail: "It has been quoted for, so it stays as it is until {their_name(me)} accepts.",
        accept: "Propose it",
        decline: "Keep it",
      )
    } else {
      await dialog.confirm(
        "Cancel {@details.reference}?",
        detail: "It won't be on any statement. Either office can restore it.",
        accept: "Cancel it",
        decline: "Keep it",
        is_destructive: true,
      )
    }

    if is_sure { await Server.bookings.cancel(file.id) }
  }

  <header>
    <hgroup>
      <div class="row">
        <h1>{@details.reference}</h1><StatusBadge me={me} status={file.status}/>
      </div>
      <p class="facts">
        <span><ModeIcon mode={@details.mode}/>{@details.route()}</span>
        <span>{@details.customer}</span>
        <span>"Departs {locale.date(@details.departs_on)}"</span>
        <span>"Booked by {me.partnership.name(file.booked_by)}"</span>
      </p>
    </hgroup>
    if file.may_cancel and file.proposal?.proposal.change is not some(:cancellation) {
      <button class="ghost" on.click={await cancel()}>"Cancel shipment"</button>
    }
    if file.may_rename_customer {
      <button class="ghost" on.click={@is_renaming = true}>"Rename this customer"</button>
    }
    if file.may_edit_details {
      <button on.click={@is_editing = true}>"Edit details"</button>
    }
    if file.status is :canceled {
      <button on.click={await Server.bookings.restore(file.id)}>"Restore"</button>
    }
  </header>
  if @is_editing {
    <DetailsDialog me={me} file={file} on.close={@is_editing = false}/>
  }
  if @is_renaming {
    <RenameDialog
      me={me}
      customer={file.customer.name}
      on.send={@renaming = await Server.customers.rename(@customer.seen, value)}
      on.close={@is_renaming = false}
    />
  }
  if @renaming is some(outcome) { <RenamingNotice outcome={outcome}/> }
}
