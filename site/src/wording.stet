// How amounts and offices are put into words, from the reader's side.
import locale
import time { YearMonth }
import ../../share/details { Deal }
import ../../share/figures { Money, QuotedCharge }
import ../../src/account { Me }
import ../../src/shipments { SharingLimit }

pub fn money(me: Me, amount: Money) -> Text { locale.money(amount, me.partnership.currency.code) }

pub fn our_name(me: Me) -> Text { me.partnership.name(me.office) }
pub fn their_name(me: Me) -> Text { me.partnership.name(me.office.other()) }

// Names both offices, so that it reads the same on paper at either one.
pub fn who_owes(me: Me, due_to_us: Money, verb: Str = "owes") -> Text {
  if due_to_us == 0 { return "Neither office {verb} anything" }
  if due_to_us > 0 {
    return "{their_name(me)} {verb} {our_name(me)} {money(me, due_to_us)}"
  }

  "{our_name(me)} {verb} {their_name(me)} {money(me, -due_to_us)}"
}

pub fn profit_or_loss(me: Me, profit: Money) -> Text {
  if profit < 0 {
    "Shared loss of {money(me, -profit)}"
  } else {
    "Shared profit of {money(me, profit)}"
  }
}

pub fn quote_text(me: Me, charges: [QuotedCharge]) -> Text {
  charges.map(charge => "{charge.name}: {money(me, charge.quoted)}").join(" · ")
}

// This ends the question for accepting a quote or a requote.
pub fn limit_text(me: Me, limit: SharingLimit) -> Text {
  earlier = if limit.agreed > 0 {
    ", of which {money(me, limit.agreed)} was agreed earlier"
  } else {
    ""
  }

  "Your office will share the cost up to {money(me, limit.total)}{earlier}. You can't take this back."
}

pub fn month_title(month: YearMonth) -> Text { locale.date(month.first_day(), :month_and_year) }

pub fn deal_text(deal: Deal) -> Text {
  "{deal.origin} → {deal.destination} by {deal.mode.name}, in {month_title(deal.month)}"
}
