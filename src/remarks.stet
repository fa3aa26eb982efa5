// What people write about a shipment. A comment goes in the history that both offices read, and a
// note stays within its author's office.
import server/backend { Tx, User }
import ./state { Note, State }

pub type Remark = Text
  where not it.is_blank() and it.char_count() <= 1_000, "Write 1 to 1,000 characters."

export mutation comment(edit db: State, edit tx: Tx, id: Text, text: Remark) {
  actor = db.actor(tx)
  _ = db.shipment(actor, id)
  db.record(edit tx, actor, id, :commented(text))
}

export mutation add_note(edit db: State, edit tx: Tx, id: Text, note: Remark) {
  actor = db.actor(tx)
  _ = db.shipment(actor, id)
  db.add_note(edit tx, actor, id, Note { author_id: actor.id, at: tx.now, text: note })
}

pub data OfficeNote { author: Text, at: Moment, text: Text }

// Gives the newest first.
export query notes(user: User, db: State, id: Text) -> List<OfficeNote> {
  viewer = db.viewer(user)
  db.own_notes(viewer, id).map(note => OfficeNote {
    author: db.name_of(viewer, note.author_id),
    at: note.at,
    text: note.text,
  })
}
