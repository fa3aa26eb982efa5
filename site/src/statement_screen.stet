// One month's statement, which a manager closes.
import calls
import icons { Icon }
import locale
import time { YearMonth }
import widgets/dialog
import ../../src/account { Me }
import ../../src/closing { Tally }
import ../../src/payments
import ../../src/statements { Signed, StatementFile, WaitingRow }
import ./layout { Shell }
import ./marks { PhaseBadge, ShipmentLink }
import ./statement_lines { StatementLines }
import ./statement_sheet { download_statement }
import ./wording { money, month_title, our_name, profit_or_loss, who_owes }
import ./worksheet { Worksheet }

view StatementScreen(month: YearMonth) at "/statements/{month}" in Shell {
  live reader = await Server.account.me()
  live file = await Server.statements.get(month)
  live readiness = await Server.closing.readiness(month)

  // Everything here names the offices as the statement does.
  live me = Me { ..@reader, partnership: @file.partnership }
  live verb = if @file.phase is :paid { "paid" } else { "owes" }

  <title>{month_title(month)}</title>
  <header>
    <hgroup>
      <div class="row"><h1>{month_title(month)}</h1><PhaseBadge phase={@file.phase}/></div>
      <p class="facts">
        if @file.closed is some(closed) {
          <span>"Closed {by_whom(closed)}"</span>
          if @file.paid is some(paid) { <span>"Payment confirmed {by_whom(paid)}"</span> }
          <span class="printed-for">"Printed for {our_name(@me)}"</span>
        } else if @readiness is :blocked(reason) {
          <span>{reason}</span>
        } else {
          <span>"These amounts can change until a manager closes the month."</span>
        }
      </p>
    </hgroup>
    <button class="ghost" on.click={download_statement(@me, @file)}>
      <Icon name={icons.download}/>"Download CSV"
    </button>
    <button class="ghost wide-only" on.click={Window.print()}>
      <Icon name={icons.printer}/>"Print"
    </button>
    if @me.is_manager and @readiness is :closable(tally) { <CloseButton me={@me} tally={tally}/> }
    if @file.may_confirm_payment { <PaymentButton me={@me} file={@file}/> }
  </header>
  <div class="verdict">
    <strong>{who_owes(@me, @file.total.share(@me.office).due(), verb: @verb)}</strong>
    <span>
      "{profit_or_loss(@me, @file.total.profit())} on {@file.lines.size.with_noun("shipment", "shipments")}"
    </span>
  </div>
  if not @file.unanswered.is_empty() {
    <p class="alert warning">
      "There's an unanswered request to share an overrun on {locale.list(@file.unanswered)}. Whatever is agreed after the close goes on the next statement."
    </p>
  }
  if not @file.requoted.is_empty() {
    <p class="alert warning">
      "There's a requote waiting on {locale.list(@file.requoted)}. Whatever is accepted after the close goes on a later statement."
    </p>
  }
  if not @file.priced.is_empty() {
    <p class="alert warning">
      "There's a requote waiting on {locale.list(@file.priced)}, as the price of a proposed change. The proposal and its price lapse at the close."
    </p>
  }
  <StatementLines me={@me} file={@file}/>
  <div class="halves">
    <section class="stack">
      <h2>"How it adds up"</h2>
      <Worksheet me={@me} split={@file.total}/>
    </section>
    if not @file.waiting.is_empty() {
      <section class="stack">
        <hgroup>
          <h2>"Not included yet"</h2>
          <p>
            "These move to the next month unless both sides are final and both quotes are accepted by the close."
          </p>
        </hgroup>
        <ul class="list">
          for row in @file.waiting key row.shipment.id {
            <ShipmentLink me={@me} row={row.shipment} remark={why_left_out(@me, row)}/>
          }
        </ul>
      </section>
    }
  </div>
}

fn why_left_out(me: Me, row: WaitingRow) -> Text {
  quotes = row.not_accepted.map(office => "{me.partnership.name(office)}'s quote isn't accepted.")
  sides = row.not_final.map(office => "{me.partnership.name(office)}'s side isn't final.")
  (quotes + sides).join(" ")
}

fn by_whom(signed: Signed) -> Text { "by {signed.name} on {locale.moment_date(signed.at)}" }

view CloseButton(me: Me, tally: Tally) {
  live decision = calls.deciding_on(tally)

  fn close() {
    asked_about = @decision.seen
    is_sure = await dialog.confirm(
      "Close {month_title(tally.month)}?",
      detail: "{who_owes(me, tally.total.share(me.office).due())}. A closed statement can't be changed, so any correction will go on the next one.",
      accept: "Close it",
    )
    if is_sure { await Server.closing.close(asked_about) }
  }

  <button class="primary" on.click={await close()}>
    <Icon name={icons.lock}/>"Close the month"
  </button>
}

view PaymentButton(me: Me, file: StatementFile) {
  fn confirm() {
    is_sure = await dialog.confirm(
      "Has your office received {money(me, file.total.share(me.office).due())}?",
      detail: "This marks {month_title(file.month)} as paid, and can't be undone.",
      accept: "We've received it",
    )
    if is_sure { await Server.payments.confirm(file.month) }
  }

  <button class="primary" on.click={await confirm()}>"Confirm payment"</button>
}
