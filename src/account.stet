// Signing in, and a user's own account.
import json { Json }
import server/backend { Password, Session, User }
import ../share/offices { Office, Partnership }
import ./state { database, State }

// What every screen needs, to word things from its reader's side.
pub data Me {
  name: Text,
  office: Office,
  is_manager: Bool,
  is_admin: Bool,
  partnership: Partnership,
}

// The reply has the field under its first name.
pub Me is Json { partnership as "terms" }

export query me(user: User, db: State) -> Me {
  viewer = db.viewer(user)
  Me {
    name: viewer.name,
    office: viewer.office,
    is_manager: viewer.is_manager(),
    is_admin: viewer.is_admin(),
    partnership: db.present_partnership(viewer),
  }
}

export mutation sign_in(edit session: Session, email: Text, password: Password) by anyone {
  safe to repeat

  backend.sign_in(edit session, email, password, database)
}

export mutation change_password(
  edit session: Session,
  user: User,
  old_password: Password,
  new_password: Password,
) {
  backend.change_password(edit session, user, old_password, new_password, database, (_, _) => {})
}
