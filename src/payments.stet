// Saying that a statement's amount has arrived.
import calls
import time { YearMonth }
import server/backend { Tx }
import ./model/statement { Signature }
import ./state { State }

// A closed statement can't change, so its month says exactly what's being confirmed.
export mutation confirm(edit db: State, edit tx: Tx, month: YearMonth) {
  actor = db.actor(tx)
  closed = db.statement(actor, month) else fail calls.invalid("That month hasn't been closed.")
  if not actor.may_confirm_payment(closed) {
    fail calls.forbidden("Only a manager of the office that's due can confirm the payment.")
  }

  if db.receipt(actor, month) is none {
    db.add_receipt(month, Signature { user_id: actor.id, at: tx.now })
  }
}
