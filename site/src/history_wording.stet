// Puts an entry of a shipment's history into words.
import ../../share/figures { Charge, ChargeChange, total_of }
import ../../share/split { Totals }
import ../../src/account { Me }
import ../../src/shipments { Deed, Requoting }
import ./change_wording { Fact, aim_of, changed_values, differences }
import ./wording { money, month_title, quote_text }

// This follows the author's name.
pub fn summary_of(me: Me, deed: Deed) -> Text {
  match deed {
    :booked => "booked the shipment"
    :changed_details(_, _) => "changed the details"
    :canceled => "canceled the shipment"
    :restored => "restored the shipment"
    :entered_figures(_, _) | :changed_figures(_, _, _) => "entered figures"
    :marked_final => "marked their figures final"
    :reopened => "reopened their figures"
    :asked_to_share(amount, _) => "asked to share {money(me, amount)}"
    :agreed_to_share(amount) => "agreed to share {money(me, amount)}"
    :declined_to_share(amount, _) => "declined to share {money(me, amount)}"
    :settled(month) => "put it on the {month_title(month)} statement"
    :commented(_) => "commented"
    :proposed(_, change) => "proposed to {aim_of(change)}"
    :accepted_proposal(_, change) => "accepted the proposal to {aim_of(change)}"
    :declined_proposal(_, change, _) => "declined the proposal to {aim_of(change)}"
    :withdrew_proposal(_, change) => "withdrew the proposal to {aim_of(change)}"
    :accepted_quote(charges) => "accepted the quote of {money(me, total_of(charges))}"
    :declined_quote(charges, _) => "declined the quote of {money(me, total_of(charges))}"
    :requoted(requoting) => "requoted {rise_of(me, requoting)}"
    :accepted_requote(requoting, _, _) => "accepted the requote {rise_of(me, requoting)}"
    :declined_requote(requoting, _) => "declined the requote {rise_of(me, requoting)}"
    :withdrew_requote(requoting) => "withdrew the requote {rise_of(me, requoting)}"
    :renamed_customer(_, _) => "renamed the customer"
  }
}

fn rise_of(me: Me, requoting: Requoting) -> Text {
  (was, now) = (total_of(requoting.was), total_of(requoting.requote.charges))
  purpose = if requoting.requote.for_details is none { "" } else { ", for the proposed change" }
  "from {money(me, was)} to {money(me, now)}{purpose}"
}

// Returns no lines if the summary says it all.
pub fn detail_lines(me: Me, deed: Deed) -> List<Text> {
  match deed {
    :changed_details(was, now) => changed_values(was, :new_details(now))
    :entered_figures(was, now) => differences(listed_totals(me, was), listed_totals(me, now))
    :changed_figures(was, now, charges) => {
      totals = differences(listed_totals(me, was), listed_totals(me, now))
      totals + charges.map(change => change_text(me, change))
    }
    :asked_to_share(_, text) | :declined_to_share(_, text) | :commented(text) => ["“{text}”"]
    :proposed(booking, change)
      | :accepted_proposal(booking, change)
      | :withdrew_proposal(booking, change) => changed_values(booking, change)
    :declined_proposal(booking, change, reason) => changed_values(booking, change) + ["“{reason}”"]
    :accepted_quote(charges) => [quote_text(me, charges)]
    :declined_quote(charges, reason) => [quote_text(me, charges), "“{reason}”"]
    :requoted(requoting) => requote_lines(me, requoting) + ["“{requoting.requote.reason}”"]
    :accepted_requote(requoting, was, now) =>
      differences(listed_totals(me, was), listed_totals(me, now)) + requote_lines(me, requoting)
    :declined_requote(requoting, reason) => requote_lines(me, requoting) + ["“{reason}”"]
    :withdrew_requote(requoting) => requote_lines(me, requoting)
    :renamed_customer(was, now) => ["Customer: {was} → {now}"]
    else => []
  }
}

// Gives each charge that's added or has a new amount, and then the details that a price is for.
fn requote_lines(me: Me, requoting: Requoting) -> List<Text> {
  changed = requoting.requote.charges.filter(now => not requoting.was.has(now))
  charges = changed.map(now => match requoting.was.first_where(was => was.id == now.id) {
    some(was) => "{now.name}: {money(me, was.quoted)} → {money(me, now.quoted)}"
    none => "{now.name}: {money(me, now.quoted)}, added"
  })

  wanted = requoting.requote.for_details else return charges
  charges + changed_values(requoting.booking, :new_details(wanted))
}

fn change_text(me: Me, change: ChargeChange) -> Text {
  match change {
    :added(charge) => "Added {charge_text(me, charge)}"
    :edited(was, now) => "{charge_text(me, was)} → {charge_text(me, now)}"
    :removed(charge) => "Removed {charge_text(me, charge)}"
  }
}

fn charge_text(me: Me, charge: Charge) -> Text {
  payment = if charge.paid is some(paid) { "paid {money(me, paid)}" } else { "not paid" }
  "{charge.name} (quoted {money(me, charge.quoted)}, {payment})"
}

fn listed_totals(me: Me, totals: Totals) -> List<Fact> {
  [
    Fact { label: "Quoted", value: money(me, totals.quoted) },
    Fact { label: "Cost", value: money(me, totals.cost) },
    Fact { label: "Collected", value: money(me, totals.collected) },
    Fact { label: "Shared overrun", value: money(me, totals.agreed) },
  ]
}
