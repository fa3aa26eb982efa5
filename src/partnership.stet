// The admin names the two offices, and chooses their currency.
import calls { Edit }
import unicode
import server/backend { User }
import ../share/offices { Partnership }
import ./state { State }

// allow(mass-assignment): an admin may set every field.
export mutation update(user: User, edit db: State, change: Edit<Partnership>) -> Partnership {
  viewer = db.viewer(user)
  viewer.check_admin()
  terms = change.over(db.terms(viewer))
  if unicode.name_key(terms.forwarder) == unicode.name_key(terms.partner) {
    fail calls.invalid("Give the two offices different names.")
  }

  db.set_partnership(terms)
  terms
}
