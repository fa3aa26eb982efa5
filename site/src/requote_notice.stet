// A requote that's waiting, beside the quote that it would replace. The other office answers it, or
// its author withdraws it.
import calls
import fields
import extra/data_table
import ../../share/details { Details }
import ../../share/figures { Money, total_of }
import ../../src/account { Me }
import ../../src/requotes { RequoteFile }
import ../../src/shipments { SharingLimit }
import ./answering { ReasonDialog, confirmed, reason_form }
import ./change_wording { changed_values }
import ./marks { Figure }
import ./wording { deal_text, limit_text, money, their_name }

pub view RequoteNotice(me: Me, file: RequoteFile, limit: SharingLimit, booking: Details) {
  live decision = calls.deciding_on(file)
  live is_ours = file.quote.office == me.office
  live author = me.partnership.name(file.quote.office)
  live amount = money(me, total_of(file.requote.charges))
  live changes =
    file.requote.for_details.map(wanted => changed_values(booking, :new_details(wanted)).join("; "))
  live subject = if @changes is some(changes) {
    "This also makes the change that you proposed. {changes}."
  } else {
    "It's for {deal_text(file.quote.deal)}."
  }

  live declining = reason_form()

  fn accept() {
    (seen, most_shared) = await confirmed(
      (@decision.seen, limit.total),
      "Accept {@author}'s requote of {@amount}?",
      "{@subject} {limit_text(me, limit)}",
    ) else return
    await Server.requotes.accept(seen, most_shared)
  }

  <section class="notice requote" aria-label="{@author}'s requote">
    <div>
      <h2>"{@author} requotes from {money(me, total_of(file.quote.charges))} to {@amount}"</h2>
      <p class="reason">"“{file.requote.reason}”"</p>
      if @changes is some(changes) {
        <p class="purpose">
          "This is the price for the proposed change, and the two are accepted together. {changes}"
        </p>
      }
      <Comparison me={me} file={file}/>
      <p>
        "Nothing changes until {if @is_ours { their_name(me) } else { "your office" }} accepts."
      </p>
    </div>
    if @is_ours {
      <button on.click={await Server.requotes.withdraw(@decision.seen)}>
        "Withdraw the requote"
      </button>
    } else {
      <div class="row">
        <button on.click={@declining.open()}>"Decline the requote"</button>
        <button class="primary" on.click={await accept()}>"Accept the requote"</button>
      </div>
    }
  </section>
  <ReasonDialog
    asking={@declining}
    title="Decline the requote of {@amount}"
    question="Why should the quote stay as it is?"
    on.send={await Server.requotes.decline(@decision.seen, value)}
  />
}

// `was` is none for a charge that the requote adds.
data ComparedCharge { id: Int, name: Text, was: Money?, now: Money }

ComparedCharge is fields.Fields

view Comparison(me: Me, file: RequoteFile) {
  live rows = file.requote.charges.map(now => ComparedCharge {
    id: now.id,
    name: now.name,
    was: file.quote.charges.first_where(was => was.id == now.id)?.quoted,
    now: now.quoted,
  })

  live columns = [
    data_table.column("name", "Charge", sortable: false, cell_class: "wrap"),
    data_table.column("was", "Old quote", sortable: false),
    data_table.column("now", "New quote", sortable: false),
  ]
  live table =
    data_table.table(@rows, row => "{row.id}", @columns, data_table.Query { page_size: 50 })

  <data_table.Table table={@table} label="Old and new quotes" cards={false} class="comparison">
    view cell(row, field) {
      match field {
        "name" => "{row.name}"
        "was" => <Figure me={me} amount={row.was}/>
        else => <span class.changed={row.was != row.now}><Figure me={me} amount={row.now}/></span>
      }
    }
  </data_table.Table>
}
