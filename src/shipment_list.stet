// Shipments as rows, to search, filter and sort.
import calls
import fields
import text_search
import time
import unicode
import extra/data_table { Query, ServerPage }
import server/backend { User }
import ../share/details { Mode }
import ../share/figures { Money }
import ../share/offices { Office }
import ./model/shipment { Shipment }
import ./state { State, Viewer }

// Where a shipment stands for one office, with the most urgent first.
pub type Status =
  | needs_answer
  | quote_declined
  | needs_figures
  | asked
  | proposed
  | requoted
  | quoted
  | waiting
  | ready
  | settled
  | canceled

pub fn status_for(office: Office, saved: Shipment) -> Status {
  task_for(office, saved) else wait_for(office, saved) else match saved.stage() {
    :canceled => :canceled
    :ready => :ready
    :settled => :settled
    :open => panic("an open shipment needs one office's figures or its answer")
  }
}

// What this office has to do next, if anything.
pub fn task_for(office: Office, saved: Shipment) -> Status? {
  if saved.is_canceled { return none }
  if not questions_from(office.other(), saved).is_empty() { return :needs_answer }
  ours = saved.side(office)
  if ours.is_quote_declined() { return :quote_declined }
  if ours.is_final { none } else { :needs_figures }
}

// What it's waiting on the other office for, whether or not it has a task of its own.
pub fn wait_for(office: Office, saved: Shipment) -> Status? {
  if task_for(office.other(), saved) is none { return none }
  questions_from(office, saved).first()?.askers_status else :waiting
}

pub table Question | askers_status: Status {
  request          | :asked
  proposal         | :proposed
  requote          | :requoted
  quote            | :quoted
}

// What this office has put to the other, and has had no answer to.
pub fn questions_from(office: Office, saved: Shipment) -> List<Question> {
  ours = saved.side(office)
  is_priced = saved.side(office.other()).has_price()
  Question.all.filter(question => match question {
    :request => ours.request is :asked(_)
    :proposal => saved.proposal is not none and saved.booked_by == office and not is_priced
    :requote => ours.requote is not none
    :quote => ours.is_quote_waiting()
  })
}

// `status` and `due` are from the reader's side.
pub data ShipmentRow {
  key id: Text,
  reference: Text,
  customer: Text,
  route: Text,
  mode: Mode,
  departs_on: time.Date,
  status: Status,
  profit: Money?,
  due: Money?,
  to_answer: List<Question> = [],  // only in the overview's list of what needs the reader
}

pub ShipmentRow is fields.Fields

pub fn ShipmentRow.new(office: Office, id: Str, saved: Shipment) -> ShipmentRow {
  split = saved.split_so_far()
  ShipmentRow {
    id,
    reference: saved.details.reference,
    customer: saved.details.customer,
    route: saved.details.route(),
    mode: saved.details.mode,
    departs_on: saved.details.departs_on,
    status: status_for(office, saved),
    profit: split?.profit(),
    due: split?.share(office).due(),
  }
}

// The time to read a query grows as the square of its length.
type ShortQuery = Query where it.search.size + it.filter.size + it.sort.size <= 2_000

export query search(user: User, db: State, query: Query) -> ServerPage<ShipmentRow> {
  short = ShortQuery.of(query) else fail calls.invalid("That search is too long.")
  find_rows(db, db.viewer(user), short)
}

fn find_rows(db: State, viewer: Viewer, query: ShortQuery) -> ServerPage<ShipmentRow> {
  (words, statuses) = (query.search_words(), query.filter_values("status"))
  needed = Office.all.filter(office => query.filter_values("needs").has(office.name))
  var found = db
    .map_shipments(viewer, (id, saved) => {
      is_wanted = needed.is_empty() or needed.any(office => task_for(office, saved) is not none)
      if is_wanted { some(ShipmentRow(viewer.office, id, saved)) } else { none }
    })
    .filter_map(row => row)
  found.retain(row => statuses.is_empty() or statuses.has(row.status.name))
  found.retain(
    row => words.all(
      word => text_search.contains("{row.reference} {row.customer} {row.route}", word)
    )
  )

  order = query.order("-departs_on")
  sort_rows(edit found, order.field)
  if order.is_descending { found.reverse() }
  query.page_of(found)
}

fn sort_rows(edit rows: List<ShipmentRow>, field: Str) {
  match field {
    "reference" => rows.sort_by(row => unicode.lower(row.reference))
    "route" => rows.sort_by(row => unicode.lower(row.route))
    "status" => rows.sort_by(row => Int(row.status))
    "profit" => rows.sort_by(row => row.profit else 0)
    "due" => rows.sort_by(row => row.due else 0)
    else => rows.sort_by(row => row.departs_on)
  }
}
