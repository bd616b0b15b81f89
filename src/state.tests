// These tests break each rule in `State.rules` on purpose. The mutations never do, so nothing else
// would notice if a rule were weakened or removed.

// Returns the rule that stops `user_id` from making this edit, or none if it's allowed.
fn broken_rule(user_id: Str, role: Role, make_edit: fn(edit State)) -> Text? {
  before = sample_state()
  var after = copy before, tx = saved_state.fake_tx(user_id, Moment.epoch(), role.rank())
  make_edit(edit after)
  saved_state.run_rules(before, after, edit tx)
  tx.broken_rule.map(rule => "{rule.text()}")
}

fn sample_state() -> State {
  var sample = State {}
  sample.gates.insert("east", Listing { name: "East Gate" })
  sample.loads.insert("cocoa", Listing { name: "Cocoa" })
  sample
}

test "only the secretary can set someone else's name" {
  expect broken_rule("ama", :driver, db => db.names.put("ama", "Ama")) is none
  expect broken_rule("sec", :secretary, db => db.names.put("ama", "Ama")) is none
  expect broken_rule("kofi", :driver, db => db.names.put("ama", "Ama"))
    == "only the secretary can set someone else's name"
}

test "only the secretary sets up the port" {
  (rule, other) = ("only the secretary sets up the port", Listing { name: "Other" })
  expect broken_rule("sec", :secretary, db => db.gates.put("west", other)) is none
  expect broken_rule("ama", :driver, db => db.gates.put("west", other)) == rule
  expect broken_rule("ama", :driver, db => db.loads.put("cocoa", other)) == rule
  expect broken_rule("ama", :driver, db => { db.port.clock = :wat }) == rule
}

test "a gate or a kind of load is never removed" {
  rule = "a gate or a kind of load is never removed"
  expect broken_rule("sec", :secretary, db => db.gates.remove("east")) == rule
  expect broken_rule("sec", :secretary, db => db.loads.remove("cocoa")) == rule
}
