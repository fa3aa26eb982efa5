// One office's figures for a shipment. Only the reader's own side has buttons.
import calls
import extra/data_table
import widgets/dialog
import ../../src/account { Me }
import ../../src/quotes { Quote }
import ../../src/requotes
import ../../src/shipments { SideFile }
import ../../src/sides
import ./figures_dialog { FiguresDialog }
import ./marks { Figure }
import ./requote_dialog { RequoteDialog }
import ./wording { money }

pub view SideCard(me: Me, id: Text, side: SideFile, may_edit: Bool) {
  live name = me.partnership.name(side.office)

  <section class="card stack side-card office-{side.office.name}" aria-label="{@name}'s figures">
    <div class="row">
      <h2>{@name}</h2>
      if side.office == me.office { <span class="muted">"Your office"</span> }
      if side.figures.quoted() > 0 and side.open_quote is none {
        <span class="badge success">"Quote accepted"</span>
      }
      <span class="status end" class.success={side.is_final}>
        if side.is_final { "Final" } else { "Not final" }
      </span>
    </div>
    <dl class="sums">
      <div><dt>"Quoted"</dt><dd>{money(me, side.figures.quoted())}</dd></div>
      <div>
        <dt>
          if side.figures.is_all_paid() { "Paid" } else { "Expected cost" }
        </dt>
        <dd class.negative={side.figures.overrun() > 0}>{money(me, side.figures.cost())}</dd>
      </div>
      <div><dt>"Collected"</dt><dd>{money(me, side.figures.collected)}</dd></div>
    </dl>
    if side.figures.charges.is_empty() {
      <p class="empty">
        if side.is_final { "No charges." } else { "No charges have been entered yet." }
      </p>
    } else {
      <Charges me={me} side={side}/>
    }
    if may_edit { <SideButtons me={me} id={id} side={side}/> }
  </section>
}

view Charges(me: Me, side: SideFile) {
  live columns = [
    data_table.column("name", "Charge", sortable: false, cell_class: "wrap"),
    data_table.column("quoted", "Quoted", sortable: false),
    data_table.column("paid", "Paid", sortable: false),
  ]
  live table = data_table.table(
    side.figures.charges,
    charge => "{charge.id}",
    @columns,
    data_table.Query { page_size: 50 },
  )

  <data_table.Table
    table={@table}
    label="{me.partnership.name(side.office)}'s charges"
    cards={false}
  >
    view cell(charge, field) {
      match field {
        "name" => "{charge.name}"
        "quoted" => <Figure me={me} amount={charge.quoted}/>
        else => <span class.negative={(charge.paid else 0) > charge.quoted}>
          <Figure me={me} amount={charge.paid}/>
        </span>
      }
    }
  </data_table.Table>
}

view SideButtons(me: Me, id: Text, side: SideFile) {
  live decision = calls.deciding_on(side.figures)
  var is_editing = false

  fn mark_final() {
    // The booking may change while the question is open.
    deal = copy side.quote.deal
    if not side.has_quoted {
      is_sure = await dialog.confirm(
        "Finish with no charges?",
        detail: "That counts as a quote of nothing, so any cost that you add later will be an overrun.",
        accept: "We had no costs",
      )
      if not is_sure { return }
    }

    await Server.sides.set_final(id, deal, @decision.seen, true)
  }

  <div class="row side-buttons">
    <button class.primary={not side.has_quoted} on.click={@is_editing = true}>
      if side.has_quoted { "Edit figures" } else { "Enter figures" }
    </button>
    if side.has_quoted { <RequoteButton me={me} quote={side.quote}/> }
    if side.is_final {
      <button
        class="ghost"
        on.click={await Server.sides.set_final(id, side.quote.deal, @decision.seen, false)}
      >
        "Reopen"
      </button>
    } else if side.figures.is_all_paid() {
      <button class.primary={side.has_quoted} on.click={await mark_final()}>"Mark as final"</button>
    } else {
      <small class="muted">"They can be final once every charge is paid."</small>
    }
  </div>
  if @is_editing {
    <FiguresDialog me={me} id={id} side={side} on.close={@is_editing = false}/>
  }
}

view RequoteButton(me: Me, quote: Quote) {
  var is_open = false

  <button on.click={@is_open = true}>"Requote"</button>
  if @is_open {
    <Requoting me={me} quote={quote} on.close={@is_open = false}/>
  }
}

// The decision is made here, since the form shows the quote afresh when it opens.
view Requoting(me: Me, quote: Quote, on.close) {
  live decision = calls.deciding_on(quote)

  <RequoteDialog
    me={me}
    title="Requote"
    charges={quote.charges}
    on.send={await Server.requotes.ask(@decision.seen, value.0, value.1)}
    on.close={on.close()}
  />
}
