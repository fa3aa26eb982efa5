// Asking the other office to share an overrun, and its answer. Each call takes the overrun as it
// was shown, and is refused if that has changed.
import calls { Seen }
import server/backend { Tx }
import ../share/figures { Money, cents_quoted, cents_spent }
import ../share/offices { Office }
import ../share/reason { Reason }
import ./model/shipment { Shipment }
import ./model/side { Side }
import ./state { State }

// `office` is its author, and `unshared` is how much of it they bear alone.
pub data Overrun { shipment_id: Text, office: Office, quoted: Money, cost: Money, unshared: Money }

pub fn Overrun.new(shipment_id: Str, saved: Shipment, office: Office) -> Overrun {
  spec author = if office is :forwarder { saved.forwarder } else { saved.partner }
  claim result.shipment_id == shipment_id and result.office == office
  claim result.unshared.units
    == max(cents_spent(author.figures) - cents_quoted(author.figures) - author.agreed.units, 0)

  totals = saved.side(office).totals()
  Overrun {
    shipment_id,
    office,
    quoted: totals.quoted,
    cost: totals.cost,
    unshared: totals.own_overrun(),
  }
}

export mutation ask(edit db: State, edit tx: Tx, seen: Seen<Overrun>, reason: Reason) {
  Overrun { shipment_id, office, unshared, .. } = seen.value
  actor = db.actor(tx)
  actor.check_may_ask_to_share(office)
  saved = db.active_shipment(actor, shipment_id)
  check_overrun_as_shown(saved, seen)
  var ours = saved.side(office)
  if ours.request is :asked(_) { fail calls.invalid("Your office has already asked.") }

  ours.request = :asked(reason)
  db.save_shipment(
    edit tx,
    actor,
    shipment_id,
    saved.with_side(office, ours),
    :asked_to_share(unshared, reason),
  )
}

export mutation agree(edit db: State, edit tx: Tx, seen: Seen<Overrun>) {
  // What's agreed is the amount that was shown, and it's agreed once.
  claim before Side.agree(_, amount) { amount == seen.value.unshared }
  claim Side.agree.calls.size <= 1

  // The saved agreement grows by just that amount.
  spec was = (old db).shipment_row(seen.value.shipment_id)
  claim if succeeds {
    was is some(earlier)
      and db.shipment_row(seen.value.shipment_id) is some(later)
      and later.side(seen.value.office).agreed
        == earlier.side(seen.value.office).agreed + seen.value.unshared
  }

  // The other office can agree just when what it was shown is still the unshared overrun.
  claim if was is some(earlier) {
    succeeds
      == ((old db).office_of(tx.user_id) == seen.value.office.other()
        and not earlier.is_canceled
        and seen.value == Overrun(seen.value.shipment_id, earlier, seen.value.office)
        and seen.value.unshared > 0)
  }

  Overrun { shipment_id, office, unshared, .. } = seen.value
  actor = db.actor(tx)
  actor.check_may_answer_overrun(office)
  saved = db.active_shipment(actor, shipment_id)
  check_overrun_as_shown(saved, seen)
  var theirs = saved.side(office)
  theirs.agree(unshared)
  db.save_shipment(
    edit tx,
    actor,
    shipment_id,
    saved.with_side(office, theirs),
    :agreed_to_share(unshared),
  )
}

export mutation decline(edit db: State, edit tx: Tx, seen: Seen<Overrun>, reason: Reason) {
  Overrun { shipment_id, office, unshared, .. } = seen.value
  actor = db.actor(tx)
  actor.check_may_answer_overrun(office)
  saved = db.active_shipment(actor, shipment_id)
  check_overrun_as_shown(saved, seen)
  var theirs = saved.side(office)
  if theirs.request is not :asked(_) {
    fail calls.invalid("There's no request waiting for an answer.")
  }

  theirs.request = :declined(reason)
  db.save_shipment(
    edit tx,
    actor,
    shipment_id,
    saved.with_side(office, theirs),
    :declined_to_share(unshared, reason),
  )
}

fn check_overrun_as_shown(saved: Shipment, seen: Seen<Overrun>) {
  current = Overrun(seen.value.shipment_id, saved, seen.value.office)
  seen.check_unchanged(
    current,
    message: "This overrun has changed since you saw it. Check the new amount.",
  )
  if current.unshared == 0 { fail calls.invalid("There's no overrun left to share.") }
}
