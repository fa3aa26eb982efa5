// A shipment's history, and each office's notes on it.
part of state

fn history_rules(before: State, after: State, edit tx: Tx, actor: Office?) {
  kept_history = tx.keeps_rule(
    "the history is only added to, in one's own name",
    after.history.all_changes(before.history, (_, old_row, new_row) => {
      old_row is none
        and new_row is some(entry)
        and entry.author_id == tx.user_id
        and actor == entry.office
        and entry.at == tx.now
    }),
  )
  proved require kept_history

  kept_notes = tx.keeps_rule(
    "only an office writes its own notes",
    after.notes.all_changes(before.notes, (_, old_row, new_row) => {
      old_row is none and new_row is some(note) and actor?.name == note.owner
    }),
  )
  proved require kept_notes
}
