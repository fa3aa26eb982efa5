// An office enters its own figures. No call here names an office, so none can reach the other's.
// Each takes the `deal` that its form was opened on, since a first quote is for just that.
import calls { Edit, Seen }
import server/backend { Tx }
import ../share/details { Deal, deal_changed, is_deal_of }
import ../share/figures { Figures }
import ../share/offices { Office }
import ./model/shipment { Shipment }
import ./state { State }

export mutation enter(
  edit db: State,
  edit tx: Tx,
  id: Text,
  deal: Deal,
  change: Edit<Figures>,
) -> Figures {
  claim if succeeds { quotes_only_for(deal, old db, db, id) }

  actor = db.actor(tx)
  saved = db.active_shipment(actor, id)
  var ours = saved.side(actor.office)
  entered = change.over(ours.figures)
  if entered == ours.figures { return entered }
  if not ours.has_quoted and not entered.charges.is_empty() { check_deal_as_shown(saved, deal) }

  (was, charges) = (ours.totals(), entered.changes_since(ours.figures))
  ours.enter(entered, tx.now)
  db.save_shipment(
    edit tx,
    actor,
    id,
    saved.with_side(actor.office, ours),
    :changed_figures(was, ours.totals(), charges),
  )
  entered
}

// A colleague may have changed the figures, so this takes those that were on the screen.
export mutation set_final(
  edit db: State,
  edit tx: Tx,
  id: Text,
  deal: Deal,
  seen: Seen<Figures>,
  is_final: Bool,
) {
  claim if succeeds { quotes_only_for(deal, old db, db, id) }

  actor = db.actor(tx)
  saved = db.active_shipment(actor, id)
  var ours = saved.side(actor.office)
  seen.check_unchanged(ours.figures)
  if ours.is_final == is_final { return }
  if is_final and not ours.has_quoted { check_deal_as_shown(saved, deal) }

  if is_final { ours.mark_final(tx.now) } else { ours.is_final = false }
  changed = saved.with_side(actor.office, ours)
  db.save_shipment(edit tx, actor, id, changed, if is_final { :marked_final } else { :reopened })
}

fn check_deal_as_shown(saved: Shipment, shown: Deal) {
  if saved.details.deal() != shown {
    fail calls.invalid(
      "The mode, route or month has just changed, so nothing was saved. Check that your quote still holds."
    ).with_code(deal_changed)
  }
}

// If an office has just given its first quote, the shipment's deal is the one that was shown.
spec fn quotes_only_for(shown: Deal, before: State, after: State, id: Text) -> Bool {
  before.shipment_row(id) is some(was)
    and after.shipment_row(id) is some(now)
    and every office: Office {
      if now.side(office).has_quoted and not was.side(office).has_quoted {
        is_deal_of(now.details, shown)
      }
    }
}
