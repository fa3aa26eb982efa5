// The first screen: where the two offices stand, and what each has left to do.
import ../../share/figures { Money }
import ../../share/offices { Office }
import ../../src/account { Me }
import ../../src/overview { Queue }
import ../../src/statements { MonthRow }
import ./booking_forms { BookButton }
import ./layout { Shell }
import ./marks { ShipmentLinks }
import ./month_bars { MonthBars }
import ./wording { money, our_name, their_name, who_owes }

const months_shown = 6

view OverviewScreen() at "/" in Shell {
  live me = await Server.account.me()
  live months = await Server.statements.list()
  live queues = await Server.overview.queues()

  <title>"Overview"</title>
  <header>
    <h1>"{our_name(@me)} and {their_name(@me)}"</h1>
    <BookButton/>
  </header>
  if @months.is_empty() {
    <Welcome me={@me}/>
  } else {
    <Balance me={@me} months={@months}/>
    <div class="halves">
      <QueueSection me={@me} title="Needs your office" queue={@queues.ours} office={@me.office}/>
      <QueueSection
        me={@me}
        title="Needs {their_name(@me)}"
        queue={@queues.theirs}
        office={@me.office.other()}
      />
    </div>
    <section class="card stack months">
      <h2>"Latest months"</h2>
      <MonthBars me={@me} months={@months[..min(@months.size, months_shown)]}/>
    </section>
  }
}

view Balance(me: Me, months: [MonthRow]) {
  live unpaid = months.filter(month => month.phase is :unpaid).sum(month => month.due)
  live unclosed = months.filter(month => month.phase is :running | :ended).sum(month => month.due)

  <div class="verdict balance">
    <div>
      <small>"Outstanding, on final figures"</small>
      <strong>{who_owes(me, @unpaid + @unclosed)}</strong>
    </div>
    <dl class="sums">
      <div><dt>"Closed but unpaid"</dt><dd>{direction(me, @unpaid)}</dd></div>
      <div><dt>"In open months"</dt><dd>{direction(me, @unclosed)}</dd></div>
    </dl>
  </div>
}

fn direction(me: Me, due_to_us: Money) -> Text {
  if due_to_us == 0 { return "Nothing" }
  if due_to_us > 0 { "{money(me, due_to_us)} to receive" } else { "{money(me, -due_to_us)} to pay" }
}

view QueueSection(me: Me, title: Text, queue: Queue, office: Office) {
  <section class="card stack queue">
    <div class="row"><h2>{title}</h2><span class="muted">"{queue.count}"</span></div>
    if queue.count == 0 {
      <p class="empty">"Nothing, for now."</p>
    } else {
      <ShipmentLinks me={me} rows={queue.first}/>
    }
    if queue.count > queue.first.size {
      <a href="/shipments?filter=needs:{office.name}">"See all {queue.count}"</a>
    }
  </section>
}

view Welcome(me: Me) {
  if me.is_admin {
    <p class="alert primary">
      <span>
        "Before the first shipment, "
        <a href="/offices">"name the offices and choose their currency"</a>
        ", and then " <a href="/people">"invite your people and the other office's admin"</a> "."
      </span>
    </p>
  }
  <div class="columns">
    <section class="card stack">
      <h2>"1. Enter your side"</h2>
      <p>
        "Either office books a shipment. Each then enters what it quoted, what it really paid and what it collected, and answers the other's quote."
      </p>
    </section>
    <section class="card stack">
      <h2>"2. Halve the profit"</h2>
      <p>
        "A cost that runs over its quote stays with the office that quoted it, unless the other agrees to share it."
      </p>
    </section>
    <section class="card stack">
      <h2>"3. Settle once a month"</h2>
      <p>
        "The finished shipments are netted into one amount, which a manager closes when the month is over."
      </p>
    </section>
  </div>
}
