// These tests break each rule in rules.stet on purpose. The mutations never do, so nothing else
// would notice if a rule were weakened or removed.

// Ann, Bo and Cy are regulars.
fn pub_with_regulars() -> State {
  var sample = State {}
  for id in ["ann", "bo", "cy"] {
    sample.players.put(id, Player { name: id, is_regular: true })
  }

  sample
}

// Returns whether the rules let `user_id` make this edit. Lou is the landlord.
fn State.allows(self, user_id: Str, make_edit: fn(edit State)) -> Bool {
  role: Role = if user_id == "lou" { :landlord } else { :regular }
  var after = copy self, tx = saved_state.fake_tx(user_id, Moment.epoch(), role.rank())
  make_edit(edit after)
  saved_state.run_rules(self, after, edit tx)
  tx.broken_rule is none
}

test "only the landlord lets people in, or changes someone else's name" {
  before = pub_with_regulars()
  expect before.allows("di", db => db.set_name("di", "Di"))
  expect before.allows(each("ann", "lou"), db => db.set_name("ann", "Annie"))
  expect not before.allows("bo", db => db.set_name("ann", "Annie"))

  let_in = Player { name: "Di", is_regular: true }
  expect before.allows("lou", db => db.players.put("di", let_in))
  expect not before.allows(each("di", "ann"), db => db.players.put("di", let_in))
}
