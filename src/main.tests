// Scenes run the real main on a simulated network, disk and clock.
import server/members
import server/password_reset
import server/scenarios
import ./roles { Role }
import ./state { Person }

// Starts the server and runs a scene.
pub fn play(scene: fn()) { scenarios.run(main, settings: scene_settings(), scene) }

fn scene_settings() -> List<Text> {
  [
    "ADMIN_EMAIL=admin@example.com",
    "ADMIN_PASSWORD=a-password",
    "SMTP={scenarios.mail_relay_address("smtp")}",
    "MAIL_FROM=app@example.com",
    "SITE_URL=https://app.example",
  ]
}

// Someone at the partner office, as an earlier release may have saved them.
pub data SavedAccount {
  name: Text,
  role: Role,
  is_invited: Bool = false,
  is_disabled: Bool = false,
}

// The same as `play`, on data in which the partner has just these accounts.
pub fn play_with_saved(accounts: [SavedAccount], scene: fn()) {
  scenarios.run(() => {
    save_accounts(accounts)
    main()
  }, settings: scene_settings(), scene)
}

// They go in with the first admin, since no call can leave an office without one.
fn save_accounts(accounts: [SavedAccount]) {
  with saved_state.Store = database.open(state.store_options) {
    (password, allowed) = (members.hash_password("a-password", database), members.allowed_by_app())
    members.add_admin_from_env_with(
      "ADMIN_EMAIL",
      "ADMIN_PASSWORD",
      database,
      Role.admin.rank(),
      (draft, admin) => {
        draft.state.add_person(admin.id, Person { name: "Admin", office: :forwarder })
        for saved in accounts {
          email = "{saved.name}@example.com"
          id = if saved.is_invited {
            password_reset.invite(edit draft.tx, email, allowed, database).id
          } else {
            members.add_account(edit draft.tx, email, password, database).id
          }

          members.set_role(edit draft.tx, id, saved.role.rank(), allowed, database)
          if saved.is_disabled { members.disable(edit draft.tx, id, allowed, database) }
          draft.state.add_person(id, Person { name: saved.name, office: :partner })
        }
      },
    )
    database.close()
  }
}
