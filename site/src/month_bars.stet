// Each month's amount as a bar, on the side of the office that pays it.
import ../../share/figures { Money }
import ../../src/account { Me }
import ../../src/statements { MonthRow }
import ./marks { Figure, PhaseBadge }
import ./wording { month_title, our_name, their_name }

pub view MonthBars(me: Me, months: [MonthRow]) {
  live largest = months.map(month => month.due.abs()).max() else 0

  <div class="month-bars">
    <div class="bars legend" aria-hidden="true">
      <span>"{our_name(me)} pays"</span><span>"{their_name(me)} pays"</span>
    </div>
    for month in months key "{month.month}" {
      payer = if month.due < 0 { me.office } else { me.office.other() }
      <div class="month">
        <a href="/statements/{month.month}">{month_title(month.month)}</a>
        <div class="bars">
          if month.due != 0 {
            <div
              class="bar office-{payer.name}"
              class.we-pay={payer == me.office}
              role="img"
              aria-label="{me.partnership.name(payer)} pays"
              style.width="{percent_of(month.due.abs(), @largest)}%"
            ></div>
          }
        </div>
        <Figure me={me} amount={month.due.abs()}/>
        <PhaseBadge phase={month.phase}/>
      </div>
    }
  </div>
}

fn percent_of(part: Money, whole: Money) -> Int { (part.units * 100).ceil_div(max(whole.units, 1)) }
