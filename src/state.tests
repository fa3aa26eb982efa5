// These tests break each rule in rules.stet on purpose. The mutations never do, so nothing else
// would notice if a rule were weakened or removed.

// Ann works at the forwarder, and Wei at the partner.
fn sample_state() -> State {
  var sample = State {}
  sample.people.put("ann", Person { name: "Ann", office: :forwarder })
  sample.people.put("wei", Person { name: "Wei", office: :partner })
  sample
}

// Returns the name of the rule that refuses this edit, or none if it's allowed.
fn broken_rule(user_id: Str, role: Role, make_edit: fn(edit State)) -> Text? {
  before = sample_state()
  var after = copy before, tx = saved_state.fake_tx(user_id, Moment.epoch(), role.rank())
  make_edit(edit after)
  saved_state.run_rules(before, after, edit tx)
  tx.broken_rule.map(rule => "{rule.text()}")
}

test "only an admin names the offices" {
  expect broken_rule("ann", :admin, db => { db.partnership.partner = "Ningbo" }) is none
  expect broken_rule("ann", :manager, db => { db.partnership.partner = "Ningbo" })
    == "only an admin names the offices"
}

test "nobody moves to the other office" {
  moved = Person { name: "Ann", office: :partner }
  expect broken_rule("ann", :admin, db => db.people.put("ann", moved))
    == "nobody moves to the other office"
}
