// What the server saves. rules.stet has the rules that every change follows, and access.stet says
// who may see and do what.
part access
part rules

import calls
import server/backend { User }
import server/members
import server/saved_state { Tx }
import server/store
import ../share/offices { Office, Partnership }
import ./roles { Role }

// A form shows the message that follows each `where`.
pub type UserName = Text
  where not it.is_blank() and it.char_count() <= 100, "Enter a name of up to 100 characters."

pub data Person { name: UserName, office: Office }

// The fields are private, so other modules can only read them through access.stet.
pub type State {
  partnership: Partnership = Partnership {
    forwarder: "Forwarder",
    partner: "Partner",
    currency: :usd,
  },
  people: store.Table<Text, Person> = store.Table(),  // by user id
}

pub State is store.Tables

pub const database = saved_state.Database<State>.new()

// Users sign in with an email address that they've shown is theirs. Their session is in a cookie.
pub const store_options: saved_state.Options = saved_state.Options {
  members: members.Options {
    token_transport: :cookie,
    names: :confirmed_emails,
    top_role: Role.admin.rank(),  // So that an admin who leaves can be removed by another.
  },
}

// ## Changing rows

pub fn State.set_partnership(edit self, take partnership: Partnership) {
  @partnership = partnership
}

pub fn State.add_person(edit self, id: Str, take person: Person) { @people.insert(id, person) }
pub fn State.put_person(edit self, id: Str, take person: Person) { @people.put(id, person) }
pub fn State.remove_person(edit self, id: Str) { @people.remove(id) }
