// What the server saves. rules.stet leads to the rules that every change follows, and access.stet
// says who may see and do what.
part access
part proofs/settling
part rules
part rules/bookings
part rules/history
part rules/offices
part rules/overruns
part rules/quotes
part rules/statements

import calls
import time { YearMonth }
import unicode
import server/backend { User }
import server/members
import server/private_rows { Private }
import server/saved_state { Tx }
import server/store
import ../share/details { Details, Name }
import ../share/offices { Office, Partnership }
import ../share/split { Split }
import ./model/event { Deed, Event }
import ./model/shipment { Shipment }
import ./model/side { Side }
import ./model/statement { Line, Signature, Statement, has_ended }
import ./names { reading_key }
import ./roles { Role }

// A form shows the message that follows each `where`.
pub type UserName = Text
  where not it.is_blank() and it.char_count() <= 100, "Enter a name of up to 100 characters."

pub data Person { name: UserName, office: Office }

pub data Note { author_id: Text, at: Moment, text: Text }

pub data ShipmentIndexes {
  reference: store.Index<Text>,

  // This isn't unique, or the server wouldn't start on look-alikes that an earlier release saved.
  reading: store.Index<Text>,
  unfinished: store.Index<time.Date>,
}

pub ShipmentIndexes is store.Indexes<Text, Shipment> {
  fn add_keys(edit self, _id: Text, saved: Shipment) {
    @reference.add_unique(unicode.name_key(saved.details.reference))
    @reading.add(reading_key(saved.details.reference))
    if saved.stage() is :open | :ready or saved.has_request() or saved.has_requote() {
      @unfinished.add(saved.details.departs_on)
    }
  }
}

// The fields are private, so other modules can only read them through access.stet.
pub type State {
  partnership: Partnership = Partnership {
    forwarder: "Forwarder",
    partner: "Partner",
    currency: :usd,
  },
  people: store.Table<Text, Person> = store.Table(),  // by user id
  shipments: store.Table<Text, Shipment, store.InMemory, ShipmentIndexes> = store.Table(),
  history: store.Table<(Text, Text), Event> = store.Table(),  // by shipment, and then in order
  statements: store.Table<YearMonth, Statement> = store.Table(),
  lines: store.Table<(YearMonth, Text), Line> = store.Table(),  // by month and shipment
  receipts: store.Table<YearMonth, Signature> = store.Table(),  // for the statements that are paid

  // What a closed month had, if the offices have been named again since its close.
  former_partnerships: store.Table<YearMonth, Partnership> = store.Table(),

  // The id of each shipment that was renamed after its booking office had quoted, by the
  // `reading_key` of the reference that it had.
  former_references: store.Table<Text, Text> = store.Table(),

  // By shipment, and then in order. A note's owner is its office.
  notes: store.Table<(Text, Text), Private<Note>> = store.Table(),
}

pub State is store.Tables { former_partnerships as "closed_terms" }

pub const database = saved_state.Database<State>.new()

// Users sign in with an email address that they've shown is theirs. Their session is in a cookie.
pub const store_options: saved_state.Options = saved_state.Options {
  members: members.Options {
    token_transport: :cookie,
    names: :confirmed_emails,
    top_role: Role.admin.rank(),  // So that an admin who leaves can be removed by another.
  },
}

fn State.partnership_in(self, month: YearMonth) -> Partnership {
  @former_partnerships.get(month) else @partnership
}

// ## Changing rows

// The closed months keep the partnership that they have. That's saved here and not at the close, so
// that it covers the months that earlier releases closed.
pub fn State.set_partnership(edit self, take partnership: Partnership) {
  closed = @statements.all().keys()
  for done, month in closed {
    invariant every other: YearMonth {
      @former_partnerships.row(other)
        == if closed[..done].has(other) {
          (old self).partnership_in(other)
        } else {
          (old @former_partnerships).row(other)
        }
    }

    if not @former_partnerships.has(month) { @former_partnerships.insert(month, @partnership) }
  }

  @partnership = partnership
}

pub fn State.add_person(edit self, id: Str, take person: Person) { @people.insert(id, person) }
pub fn State.put_person(edit self, id: Str, take person: Person) { @people.put(id, person) }
pub fn State.remove_person(edit self, id: Str) { @people.remove(id) }

pub fn State.add_shipment(edit self, edit tx: Tx, actor: Viewer, id: Str, take booked: Shipment) {
  @shipments.insert(id, booked)
  @record(edit tx, actor, id, :booked)
}

pub fn State.save_shipment(
  edit self,
  edit tx: Tx,
  actor: Viewer,
  id: Str,
  take changed: Shipment,
  take deed: Deed,
) {
  @shipments.put(id, changed)
  @record(edit tx, actor, id, deed)
}

pub fn State.rename_customer(edit self, edit tx: Tx, actor: Viewer, ids: [Text], name: Name) {
  claim renames_just(old self, self, ids, name)

  last_closed = @last_closed_month(actor)
  for done, id in ids {
    invariant renames_just(old self, self, ids[..done], name)

    saved = @shipments.get(id) else panic("shipments are never deleted")
    deed: Deed = :renamed_customer(saved.details.customer, name)
    @save_shipment(edit tx, actor, id, saved.with_customer(name, last_closed), deed)
  }
}

pub fn State.hold_reference(edit self, reference: Str, id: Str) {
  key = reading_key(reference)
  if not @former_references.has(key) { @former_references.insert(key, id) }
}

pub fn State.record(edit self, edit tx: Tx, actor: Viewer, shipment_id: Str, take deed: Deed) {
  entry = Event { author_id: actor.id, office: actor.office, at: tx.now, deed }
  @history.insert((shipment_id, tx.new_id()), entry)
}

pub fn State.add_note(edit self, edit tx: Tx, actor: Viewer, shipment_id: Str, take note: Note) {
  @notes.insert((shipment_id, tx.new_id()), Private(actor.office.name, note))
}

pub fn State.add_receipt(edit self, month: YearMonth, take receipt: Signature) {
  @receipts.insert(month, receipt)
}

pub fn State.close_month(edit self, edit tx: Tx, actor: Viewer, month: YearMonth, lines: [Line]) {
  proved require every line in lines { is_current(self, month, line) }

  claim @statements.row(month)?.total == statement.net(lines)
  claim settles_just(old self, self, month, lines)
  claim if settles_once(old self, self) returns is_kept { is_kept } by {
    following_settles_once(old self, self)
  }

  claim if lines_add_up(old self, self) returns is_kept { is_kept } by {
    new_statement_adds_up(old self, self, month)
  }

  if @statements.has(month) { panic("a closed month isn't closable") }

  for done, line in lines {
    invariant every key: (YearMonth, Text) {
      key.0 == month or @lines.row(key) == (old @lines).row(key)
    }

    invariant settles_just(old self, self, month, lines[..done])
    invariant keeps_figures(old self, self)
    invariant lines_follow_shipments(old self, self)
    invariant adds_only_to(
      old self,
      self,
      month,
      lines[..done].sum(added => cents_due(added.change)),
    )

    prove identical(line.month, month)
    @settle(edit tx, actor, month, line)
  }

  @statements.insert(month, Statement {
    closed: Signature { user_id: actor.id, at: tx.now },
    total: statement.net(lines),
  })
}

fn State.settle(edit self, edit tx: Tx, actor: Viewer, month: YearMonth, line: Line) {
  id = line.shipment_id
  saved = @shipments.get(id) else panic("shipments are never deleted")
  if saved.stage() is not :ready { panic("a statement only lists shipments that are ready") }

  @lines.insert((month, id), line)
  settled = Shipment { ..saved.with_proposal(none), settled: saved.split() }
  @save_shipment(edit tx, actor, id, settled, :settled(month))
}

// ## Rows, as other modules' claims read them

pub spec fn State.shipment_row(self, id: Text) -> Shipment? { @shipments.row(id) }

pub spec fn State.statement_row(self, month: YearMonth) -> Statement? { @statements.row(month) }

pub spec fn State.line_row(self, month: YearMonth, id: Text) -> Line? { @lines.row((month, id)) }

pub spec fn State.office_of(self, user_id: Text) -> Office? { @people.row(user_id)?.office }

// Whether the office has an admin who can sign in.
pub spec fn State.has_admin(self, office: Office, accounts: members.Members) -> Bool {
  any member in accounts.list().items {
    @office_of(member.id) == office
      and member.role >= Role.admin.rank()
      and not (member.invited or member.disabled)
  }
}

// Whether a line has what's left to settle of its shipment, as that stands.
pub spec fn is_current(db: State, month: YearMonth, line: Line) -> Bool {
  db.shipment_row(line.shipment_id) is some(saved)
    and Line(month, line.shipment_id, saved) returns _
    and identical(line, Line(month, line.shipment_id, saved))
}

pub spec fn lists(lines: [Line], id: Text) -> Bool {
  any line in lines { line.shipment_id == id }
}

// Each of these lines is saved and its shipment is marked as settled, and no other is touched.
pub spec fn settles_just(before: State, after: State, month: YearMonth, lines: [Line]) -> Bool {
  are_saved = every line in lines {
    after.line_row(month, line.shipment_id) == line
      and before.shipment_row(line.shipment_id) is some(was)
      and after.shipment_row(line.shipment_id) is some(now)
      and now.settled == was.split()
  }

  spares_others = every id: Text {
    lists(lines, id)
      or (identical(after.line_row(month, id), before.line_row(month, id))
        and identical(after.shipment_row(id), before.shipment_row(id)))
  }

  are_saved and spares_others
}

// Each of these shipments has the name and is otherwise as it was, and no other is touched.
spec fn renames_just(before: State, after: State, ids: [Text], name: Name) -> Bool {
  every id: Text {
    if ids.has(id) {
      before.shipment_row(id) is some(was)
        and after.shipment_row(id) is some(now)
        and identical(now, Shipment {
          ..was,
          details: Details { ..was.details, customer: name },
          former_customers: now.former_customers,
        })
        and keeps_closed_names(before, was, now)
    } else {
      identical(after.shipment_row(id), before.shipment_row(id))
    }
  }
}

spec fn keeps_closed_names(db: State, was: Shipment, now: Shipment) -> Bool {
  every month: YearMonth {
    if was.settled is not none and db.statement_row(month) is not none {
      now.customer_in(month) == was.customer_in(month)
    }
  }
}
