// An office enters its own figures. No call here names an office, so none can reach the other's.
import calls { Edit, Seen }
import server/backend { Tx }
import ../share/figures { Figures }
import ./state { State }

export mutation enter(edit db: State, edit tx: Tx, id: Text, change: Edit<Figures>) -> Figures {
  actor = db.actor(tx)
  saved = db.active_shipment(actor, id)
  var ours = saved.side(actor.office)
  entered = change.over(ours.figures)
  if entered == ours.figures { return entered }

  (was, charges) = (ours.totals(), entered.changes_since(ours.figures))
  ours.enter(entered, tx.now)
  db.save_shipment(
    edit tx,
    actor,
    id,
    saved.with_side(actor.office, ours),
    :changed_figures(was, ours.totals(), charges),
  )
  entered
}

// A colleague may have changed the figures, so this takes those that were on the screen.
export mutation set_final(
  edit db: State,
  edit tx: Tx,
  id: Text,
  seen: Seen<Figures>,
  is_final: Bool,
) {
  actor = db.actor(tx)
  saved = db.active_shipment(actor, id)
  var ours = saved.side(actor.office)
  seen.check_unchanged(ours.figures)
  if ours.is_final == is_final { return }

  if is_final { ours.mark_final(tx.now) } else { ours.is_final = false }
  changed = saved.with_side(actor.office, ours)
  db.save_shipment(edit tx, actor, id, changed, if is_final { :marked_final } else { :reopened })
}
