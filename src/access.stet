// Who may see and do what. State's tables are private, so queries and mutations get their rows from
// these functions, and don't test the caller themselves.
part of state

// Someone who works at one of the offices. Only this module can make one, so an export can't skip
// the check, or act for the other office.
pub check Viewer {
  pub readonly id: Text,
  pub readonly name: Text,
  pub readonly office: Office,
  rank: Int,
}

pub fn State.viewer(self, user: User) -> Viewer { @viewer_with(user.id, user.role) }

// A mutation asks this, since the rules and their proofs only know the caller by `tx`.
pub fn State.actor(self, tx: Tx) -> Viewer { @viewer_with(tx.user_id, tx.role) }

fn State.viewer_with(self, id: Str, rank: Int) -> Viewer {
  person = @people.get(id) else fail calls.forbidden("You don't belong to either office.")
  Viewer { id, name: person.name, office: person.office, rank }
}

pub fn Viewer.is_manager(self) -> Bool { @rank >= Role.manager.rank() }
pub fn Viewer.is_admin(self) -> Bool { @rank >= Role.admin.rank() }

pub fn Viewer.check_admin(self) {
  if not @is_admin() { fail calls.forbidden("Only an admin can do that.") }
}

pub fn State.present_partnership(self, _viewer: Viewer) -> Partnership { @partnership }

// ## People

pub fn State.person(self, _viewer: Viewer, id: Str) -> Person? { @people.get(id) }

pub fn State.name_of(self, _viewer: Viewer, id: Str) -> Text {
  @people.get(id)?.name else panic("only someone who has never signed in is removed")
}

// Whoever could add people to the other office could agree to their own overruns.
pub fn Viewer.manages(self, office: Office) -> Bool { @is_manager() and @office == office }

// How far an office is from having an admin. The first two mean that nobody in it can sign in.
pub type Staffing = empty | admin_invited | without_admin | with_admin

pub fn State.other_staffing(self, viewer: Viewer, accounts: members.Members) -> Staffing {
  claim (result is :with_admin) == @has_admin(viewer.office.other(), accounts)

  office = viewer.office.other()
  staff = accounts.list().items.filter(member => @people.get(member.id)?.office == office)
  if staff.any(member => can_sign_in(member) and is_admin(member)) { return :with_admin }
  if staff.any(can_sign_in) { return :without_admin }
  if staff.any(is_awaited_admin) { :admin_invited } else { :empty }
}

fn can_sign_in(member: members.Member) -> Bool { not member.invited and not member.disabled }
fn is_admin(member: members.Member) -> Bool { member.role >= Role.admin.rank() }

fn is_awaited_admin(member: members.Member) -> Bool {
  is_admin(member) and member.invited and not member.disabled
}

// In these three, `office` is the person's, and `theirs` is the other office's staffing.

// `earlier` is the account that their address already has.
pub fn Viewer.may_invite(
  self,
  office: Office,
  earlier: members.Member?,
  role: Role,
  theirs: Staffing,
) -> Bool {
  if @manages(office) { return @is_admin() or role is :clerk }
  is_resent = earlier is some(member) and @may_withdraw(office, member, theirs)
  @is_admin() and role is :admin and (theirs is :empty or is_resent)
}

pub fn Viewer.may_withdraw(self, office: Office, member: members.Member, theirs: Staffing) -> Bool {
  @manages(office) or (@is_admin() and theirs is :admin_invited and is_awaited_admin(member))
}

pub fn Viewer.may_give_role(
  self,
  office: Office,
  member: members.Member,
  role: Role,
  theirs: Staffing,
) -> Bool {
  @is_admin()
    and (@manages(office) or (theirs is :without_admin and can_sign_in(member) and role is :admin))
}

// The accounts' library also refuses a change to someone whom the viewer doesn't outrank.
pub fn Viewer.outranks(self, member: members.Member) -> Bool {
  member.role < @rank or (@is_admin() and member.id != @id)
}

// ## Shipments
// The books are open between the two offices, so any viewer may read these.

pub fn State.shipment(self, _viewer: Viewer, id: Str) -> Shipment {
  @shipments.get(id) else fail calls.not_found("There's no such shipment.")
}

pub fn State.active_shipment(self, viewer: Viewer, id: Str) -> Shipment {
  saved = @shipment(viewer, id)
  if saved.is_canceled {
    fail calls.invalid("This shipment has been canceled. Restore it first.")
  }

  saved
}

pub fn State.map_shipments<T: Owned>(
  self,
  _viewer: Viewer,
  describe: fn(Text, Shipment) -> T,
) -> List<T> {
  @shipments.all().map(row => describe(row.key(), row.value()))
}

// Gives those that aren't settled or have a request or a requote to answer, in the order that they
// depart.
pub fn State.unfinished_shipments(self, _viewer: Viewer) -> List<(Text, Shipment)> {
  claim every (id, saved) in result { @shipment_row(id) == saved }
  claim every id: Text {
    if @shipment_row(id) is some(saved) and saved.stage() is :ready {
      any row in result { row.0 == id }
    }
  }

  @shipments.all_by(it => it.unfinished).to_list()
}

pub fn State.has_shipments(self, _viewer: Viewer) -> Bool { @shipments.size() > 0 }

pub fn State.ids_with_reference(self, _viewer: Viewer, reference: Str) -> List<Text> {
  @shipments.all_with_key(it => it.reading, reading_key(reference)).keys()
}

pub fn State.id_with_former_reference(self, _viewer: Viewer, reference: Str) -> Text? {
  @former_references.get(reading_key(reference))
}

// Gives the newest entry first.
pub fn State.history_of(self, _viewer: Viewer, shipment_id: Str) -> List<Event> {
  @history.all().under(shipment_id).reversed().values()
}

// Returns why the viewer may not change this booking, or none if they may.
pub fn Viewer.booking_refusal(self, saved: Shipment) -> Text? {
  if saved.booked_by != @office {
    return "Only the office that booked a shipment can change the booking."
  }

  if saved.settled is not none { booking_is_settled } else { none }
}

const booking_is_settled = "This shipment is on a closed statement, so its booking can't change."

pub fn State.own_booking(self, viewer: Viewer, id: Str) -> Shipment {
  saved = @active_shipment(viewer, id)
  if viewer.booking_refusal(saved) is some(reason) { fail calls.forbidden(reason) }
  saved
}

// Gives a booking whose proposals the viewer may answer.
pub fn State.others_booking(self, viewer: Viewer, id: Str) -> Shipment {
  saved = @active_shipment(viewer, id)
  if saved.booked_by == viewer.office {
    fail calls.forbidden("Only the other office can answer your proposal.")
  }

  if saved.settled is not none { fail calls.forbidden(booking_is_settled) }
  saved
}

// ## Customers

// It doesn't matter whether the shipment is open, settled or canceled.
pub fn Viewer.may_rename_customer(self, saved: Shipment) -> Bool { saved.booked_by == @office }

pub fn Viewer.check_may_rename_customer(self, saved: Shipment) {
  if not @may_rename_customer(saved) {
    fail calls.forbidden("Only the office that booked a shipment can rename its customer.")
  }
}

// Gives the shipments that the viewer may rename, if their customer reads the same as this.
pub fn State.own_ids_for_customer(self, viewer: Viewer, customer: Str) -> List<Text> {
  claim every id: Text {
    result.has(id)
      == (@shipment_row(id) is some(saved)
        and saved.booked_by == viewer.office
        and reading_key(saved.details.customer) == reading_key(customer))
  }

  wanted = reading_key(customer)
  @shipments.all().keys().filter(id => {
    saved = @shipments.get(id) else panic("that's one of its keys")
    viewer.may_rename_customer(saved) and reading_key(saved.details.customer) == wanted
  })
}

// ## Notes

// Gives the newest first.
pub fn State.own_notes(self, viewer: Viewer, shipment_id: Str) -> List<Note> {
  @notes.all().under(shipment_id).reversed().values().filter_map(stored => viewer.read_note(stored))
}

// Returns none if the note is the other office's.
pub fn Viewer.read_note(self, stored: Private<Note>) -> Note? {
  claim if result is not none { stored.owner == @office.name }

  stored.read(private_rows.read_as(@office.name))
}

// ## Quotes

pub fn Viewer.check_may_requote_for(self, author: Office) {
  if author != @office { fail calls.forbidden("That isn't your office's quote.") }
}

pub fn Viewer.check_may_answer_quote(self, author: Office) {
  if author == @office {
    fail calls.forbidden("Only the other office can answer your quote.")
  }
}

// ## Overruns

pub fn Viewer.check_may_ask_to_share(self, author: Office) {
  if author != @office { fail calls.forbidden("That isn't your office's overrun.") }
}

pub fn Viewer.check_may_answer_overrun(self, author: Office) {
  if author == @office {
    fail calls.forbidden("Only the other office can decide whether to share your overrun.")
  }
}

// ## Statements
// Any viewer may read these too.

pub fn State.statement(self, _viewer: Viewer, month: YearMonth) -> Statement? {
  @statements.get(month)
}

// Gives the offices' names and their currency, as this month's statement has them.
pub fn State.statement_partnership(self, _viewer: Viewer, month: YearMonth) -> Partnership {
  @partnership_in(month)
}

pub fn State.receipt(self, _viewer: Viewer, month: YearMonth) -> Signature? { @receipts.get(month) }

pub fn State.lines_of(self, _viewer: Viewer, month: YearMonth) -> List<Line> {
  @lines.all().under(month).values()
}

pub fn State.line_count(self, _viewer: Viewer, month: YearMonth) -> Int {
  @lines.count_under(month)
}

// Gives each with its total, with the earliest first.
pub fn State.closed_months(self, _viewer: Viewer) -> List<(YearMonth, Split)> {
  @statements.all().map(row => (row.key(), row.value().total))
}

pub fn State.last_closed_month(self, _viewer: Viewer) -> YearMonth? {
  claim if result is some(last) { @statement_row(last) is not none }
  claim every month: YearMonth {
    if @statement_row(month) is not none { result is some(last) and month <= last }
  }

  @statements.all().reversed().limit(1).keys().first()
}

pub fn Viewer.check_may_close(self) {
  if not @is_manager() { fail calls.forbidden("Only a manager can close a month.") }
}

pub fn Viewer.may_confirm_payment(self, closed: Statement) -> Bool {
  @is_manager() and closed.total.share(@office).due() > 0
}
