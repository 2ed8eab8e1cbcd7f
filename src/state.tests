// These tests break each rule in rules.stet on purpose. The mutations never do, so nothing else
// would notice if a rule were weakened or removed.

// Ann, Bo and Cy are regulars.
fn pub_with_regulars() -> State {
  var sample = State {}
  for id in ["ann", "bo", "cy"] {
    sample.players.put(id, Player { name: id, is_regular: true })
  }

  sample
}

// Returns whether the rules let `user_id` make this edit. Lou is the landlord.
fn State.allows(self, user_id: Str, make_edit: fn(edit State)) -> Bool {
  role: Role = if user_id == "lou" { :landlord } else { :regular }
  var after = copy self, tx = saved_state.fake_tx(user_id, Moment.epoch(), role.rank())
  make_edit(edit after)
  saved_state.run_rules(self, after, edit tx)
  tx.broken_rule is none
}

test "only the landlord lets people in, or changes someone else's name" {
  before = pub_with_regulars()
  expect before.allows("di", db => db.set_name("di", "Di"))
  expect before.allows(each("ann", "lou"), db => db.set_name("ann", "Annie"))
  expect not before.allows("bo", db => db.set_name("ann", "Annie"))

  let_in = Player { name: "Di", is_regular: true }
  expect before.allows("lou", db => db.players.put("di", let_in))
  expect not before.allows(each("di", "ann"), db => db.players.put("di", let_in))
}

// ## Seasons

fn winter() -> Season {
  Season { name: "Winter", limits: handicap.usual_limits, opened: Moment.epoch() }
}

fn pub_in_season() -> State {
  var sample = pub_with_regulars()
  sample.put_season(1, winter())
  sample
}

fn State.end_winter(edit self) { @put_season(1, Season { ..winter(), ended: Moment.epoch() }) }

test "only the landlord opens, changes or ends a season" {
  expect pub_with_regulars().allows("lou", db => db.put_season(1, winter()))
  expect not pub_with_regulars().allows("ann", db => db.put_season(1, winter()))
  expect pub_in_season().allows("lou", db => db.end_winter())
  expect not pub_in_season().allows("ann", db => db.end_winter())
}

test "one season runs at a time, and one that has ended never changes" {
  var before = pub_in_season()
  expect not before.allows("lou", db => db.put_season(each(2, 3), winter()))
  before.end_winter()
  expect before.allows("lou", db => db.put_season(2, winter()))
  expect not before.allows("lou", db => db.put_season(1, winter()))
  expect not before.allows("lou", db => db.seasons.remove(1))
}
