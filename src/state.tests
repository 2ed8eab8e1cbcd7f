// These tests break each rule in rules.stet on purpose. The mutations never do, so nothing else
// would notice if a rule were weakened or removed.

import ../share/darts { Total }
import ../share/doubles { Double }
import ./game { Stage }
import ./scoring { leg_after, only_home }

// Only this module can make a State, and names.tests needs one.
pub fn empty_pub() -> State { State {} }

// Ann, Bo and Cy are regulars.
fn pub_with_regulars() -> State {
  var sample = State {}
  for id in ["ann", "bo", "cy"] {
    sample.players.put(id, Player { name: id, is_regular: true })
  }

  sample
}

// Returns whether the rules let `user_id` make this edit. Lou is the landlord.
fn State.allows(self, user_id: Str, make_edit: fn(edit State)) -> Bool {
  @allows_as(if user_id == "lou" { :landlord } else { :regular }, user_id, make_edit)
}

fn State.allows_as(self, role: Role, user_id: Str, make_edit: fn(edit State)) -> Bool {
  var after = copy self, tx = saved_state.fake_tx(user_id, Moment.epoch(), role.rank())
  make_edit(edit after)
  saved_state.run_rules(self, after, edit tx)
  tx.broken_rule is none
}

// ## People

test "only the landlord lets people in, or changes someone else's name" {
  before = pub_with_regulars()
  expect before.allows("di", db => db.set_name("di", "Di"))
  expect before.allows(each("ann", "lou"), db => db.set_name("ann", "Annie"))
  expect not before.allows("bo", db => db.set_name("ann", "Annie"))

  let_in = Player { name: "Di", is_regular: true }
  expect before.allows("lou", db => db.players.put("di", let_in))
  expect not before.allows(each("di", "ann"), db => db.players.put("di", let_in))
}

test "an unused invitation is from a landlord who isn't barred" {
  (role, is_barred) = (each(Role.regular, Role.landlord), each(false, true))
  var tx = saved_state.fake_tx("lou", Moment.epoch(), Role.landlord.rank())
  mo = members.add_account(edit tx, "mo@example.com", members.no_password(), database)
  members.set_role(edit tx, mo.id, role.rank(), members.allowed_by_app(), database)
  if is_barred {
    members.disable(edit tx, mo.id, members.allowed_by_app(), database)
  }

  var db = State {}
  db.invitations.put("max", Invitation { sender_id: mo.id })
  saved_state.run_rules(db, db, edit tx)
  expect (tx.broken_rule is none) == (role is :landlord and not is_barred)
}

test "nobody takes a name that reads the same as someone else's" {
  var before = pub_with_regulars()
  double = Player { name: "ann\u{200b}", is_regular: true }
  expect not before.allows("lou", db => db.players.put(each("bo", "di"), double))
  expect before.allows("ann", db => db.set_name("ann", "ANN"))

  // If two such names are already saved, either person can still be barred or choose another.
  before.players.put("bo", double)
  expect before.allows("lou", db => db.set_regular("bo", false))
  expect before.allows("bo", db => db.set_name("bo", "Bo"))
}

// ## Seasons

fn winter() -> Season {
  Season { name: "Winter", limits: handicap.usual_limits, opened: Moment.epoch() }
}

fn pub_in_season() -> State {
  var sample = pub_with_regulars()
  sample.put_season(1, winter())
  sample
}

fn State.end_winter(edit self) { @put_season(1, Season { ..winter(), ended: Moment.epoch() }) }

test "only the landlord opens, changes or ends a season" {
  expect pub_with_regulars().allows("lou", db => db.put_season(1, winter()))
  expect not pub_with_regulars().allows("ann", db => db.put_season(1, winter()))
  expect pub_in_season().allows("lou", db => db.end_winter())
  expect not pub_in_season().allows("ann", db => db.end_winter())
}

test "one season runs at a time, and one that has ended never changes" {
  var before = pub_in_season()
  expect not before.allows("lou", db => db.put_season(each(2, 3), winter()))
  before.end_winter()
  expect before.allows("lou", db => db.put_season(2, winter()))
  expect not before.allows("lou", db => db.put_season(1, winter()))
  expect not before.allows("lou", db => db.seasons.remove(1))
}

// ## Games

fn challenge(home: Str, away: Str) -> Game {
  Game {
    season: 1,
    players: Pair { home, away },
    began: Moment.epoch(),
    leg: leg_after(301, 301, []),
  }
}

// Ann is playing Bo, and threw first.
fn pub_after(totals: [Total], stage: Stage = :playing) -> State {
  var sample = pub_in_season()
  sample.add_game("game", Game {
    ..challenge("ann", "bo"),
    stage,
    leg: leg_after(301, 301, totals),
  })

  sample
}

fn State.edit_game(edit self, change: fn(edit Game)) { _ = @games.update("game", change) }

fn State.confirm_anns_win(edit self, by: Str) {
  confirmation = Confirmation { by, at: Moment.epoch(), next_starts: Pair { home: 321, away: 281 } }
  @edit_game(game => game.move_to(:confirmed(confirmation)))
  @move_start("ann", 321)
  @move_start("bo", 281)
}

fn State.move_start(edit self, player_id: Str, start: Start) {
  @starts.put((1, player_id), MovedStart { start, game_id: "game" })
}

test "a game begins as one regular's challenge to another, if neither is in a game" {
  (before, fair) = (pub_in_season(), challenge("ann", "bo"))
  expect before.allows("ann", db => db.add_game("new", fair))
  expect not before.allows("cy", db => db.add_game("new", fair))
  expect not before.allows("ann", db => db.add_game("new", challenge("ann", "stranger")))
  expect not before.allows("ann", db => db.add_game("new", Game { ..fair, stage: :playing }))
  expect not before.allows("ann", db => db.add_game("new", Game { ..fair, season: 2 }))
  head_start = Game { ..fair, leg: leg_after(301, 301, [180]) }
  expect not before.allows("ann", db => db.add_game("new", head_start))
  expect not pub_after([]).allows("cy", db => db.add_game("new", challenge("cy", "bo")))
  expect not pub_after([]).allows("bo", db => db.add_game("new", challenge("bo", "cy")))
}

test "a game keeps its players and starts, and once it's over it never changes" {
  before = pub_after([])
  expect not before.allows("lou", db => db.games.remove("game"))
  expect not before.allows("lou", db => db.edit_game(game => { game.players.away = "cy" }))
  expect not before.allows("lou", db => db.edit_game(game => { game.leg = leg_after(9, 301, []) }))
  expect not before.allows("lou", db => db.edit_game(game => { game.leg.first = :away }))
  expect not before.allows("lou", db => db.edit_game(game => { game.season = 2 }))
  over = pub_after([], :called_off("lou"))
  expect not over.allows("lou", db => db.edit_game(game => { game.revision += 1 }))
}

test "a game never goes back to an earlier revision, so a call that's out of date stays so" {
  var before = pub_after([60])
  before.edit_game(game => game.throw(45))
  expect before.allows("lou", db => db.edit_game(game => { game.revision += 1 }))
  expect not before.allows("lou", db => db.edit_game(game => { game.revision -= 1 }))

  // Putting the game back just as it was would let a late copy of the 45 count.
  expect not before.allows("bo", db => db.edit_game(game => {
    game.leg.take_back()
    game.revision -= 1
  }))
}

test "only the person challenged accepts" {
  before = pub_after([], :challenged)
  expect before.allows("bo", db => db.edit_game(game => game.move_to(:playing)))
  expect not before.allows(each("ann", "lou"), db => db.edit_game(game => game.move_to(:playing)))
}

test "an accepted game can't become a challenge again, which one player could withdraw" {
  expect not pub_after([180])
    .allows(each("ann", "bo", "lou"), db => db.edit_game(game => game.move_to(:challenged)))
}

test "nobody confirms or calls off a game in someone else's name" {
  before = pub_after([180, 0, 121])
  expect not before.allows("lou", db => db.confirm_anns_win("bo"))
  expect not before.allows("lou", db => db.edit_game(game => game.move_to(:called_off("bo"))))
}

test "only the loser or the landlord confirms, once the game is won" {
  who = each("ann", "bo", "cy", "lou")
  expect pub_after([180, 0, 121]).allows(who, db => db.confirm_anns_win(who))
    == (who is "bo" | "lou")
  expect not pub_after([180, 0, 120]).allows(who, db => db.confirm_anns_win(who))
}

test "it takes both players or the landlord to call off a game that's been accepted" {
  who = each("ann", "bo", "cy", "lou")
  var before = pub_after([180])
  expect before.allows(who, db => db.edit_game(game => game.move_to(:called_off(who))))
    == (who == "lou")
  expect before.allows(who, db => db.edit_game(game => { game.wants_to_stop = :away }))
    == (who == "bo")
  before.edit_game(game => { game.wants_to_stop = :away })
  expect before.allows(who, db => db.edit_game(game => game.move_to(:called_off(who))))
    == (who is "ann" | "lou")
}

fn State.allows_call_off(self, role: Role, who: Str) -> Bool {
  @allows_as(role, who, db => db.edit_game(game => game.move_to(:called_off(who))))
}

test "nobody who has lost a game calls it off, unless the winner has asked to" {
  expect pub_after([180, 0, 120]).allows_call_off(:landlord, "bo")

  var before = pub_after([180, 0, 121])
  asker: Side? = each(none, some(Side.home), some(Side.away))
  before.edit_game(game => { game.wants_to_stop = asker })
  expect before.allows_call_off(:landlord, "ann")
  expect before.allows_call_off(each(Role.regular, Role.landlord), "bo") == (asker == :home)
}

test "a request to stop lapses once the game moves on" {
  (action, keeps_request) = (each(Action.accept, Action.throw, Action.take_back), each(false, true))
  var before = match action {
    :accept => pub_after([], :challenged)
    :throw => pub_after([60])
    else => pub_after([60, 45])
  }

  before.edit_game(game => { game.wants_to_stop = :away })
  is_allowed = before.allows("bo", db => db.edit_game(game => {
    match action {
      :accept => game.move_to(:playing)
      :throw => game.throw(45)
      else => game.take_back()
    }

    if keeps_request { game.wants_to_stop = :away }
  }))

  expect is_allowed != keeps_request
}

test "a season doesn't end while a game is open" {
  expect not pub_after([], each(Stage.challenged, Stage.playing))
    .allows("lou", db => db.end_winter())
  expect pub_after([], :called_off("bo")).allows("lou", db => db.end_winter())
}

test "no game is open in a season that has ended" {
  var before = pub_after([60])
  before.end_winter()
  expect not before.allows("bo", db => db.edit_game(game => game.throw(45)))
  expect before.allows("lou", db => db.edit_game(game => game.move_to(:called_off("lou"))))
}

// ## Turns

test "players enter their own turns, in order" {
  expect pub_after([60]).allows("bo", db => db.edit_game(game => game.throw(45)))
  expect not pub_after([60]).allows(each("ann", "lou"), db => db.edit_game(game => game.throw(45)))
  expect not pub_after([], :challenged).allows("ann", db => db.edit_game(game => game.throw(45)))
}

fn State.allows_turn(self, user_id: Str, turn: Turn) -> Bool {
  @allows(user_id, db => db.edit_game(game => {
    game.leg.turns.push(turn)
    game.revision += 1
  }))
}

test "nobody throws twice running, or after a win" {
  expect not pub_after([60]).allows_turn("ann", Turn { side: :home, total: 45, is_bust: false })
  bos_turn = Turn { side: :away, total: 45, is_bust: false }
  expect pub_after([180, 0, 120]).allows_turn("bo", bos_turn)
  expect not pub_after([180, 0, 121]).allows_turn("bo", bos_turn)
}

test "with no double needed, a turn is bust only if it would go below zero" {
  total: Total = each(120, 121, 122)
  expect pub_after([180, 0]).allows_turn("ann", Turn { side: :home, total, is_bust: true })
    == (total == 122)
}

test "a turn always makes a new revision, so that a copy of it is out of date" {
  expect not pub_after([60]).allows("bo", db => db.edit_game(game => game.leg.throw(45)))
}

test "only the latest turn is taken back, by its thrower or the landlord" {
  before = pub_after([60, 45])
  expect before.allows(each("bo", "lou"), db => db.edit_game(game => game.take_back()))
  expect not before.allows(each("ann", "cy"), db => db.edit_game(game => game.take_back()))
  rewritten =
    each(leg_after(301, 301, []), leg_after(301, 301, [100, 45]), leg_after(301, 301, [45]))
  expect not before.allows(each("ann", "lou"), db => db.edit_game(game => {
    game.leg = rewritten
    game.revision += 1
  }))
}

test "once a turn has been followed by another, it's final" {
  var before = pub_after([60, 45])
  before.edit_game(game => game.take_back())
  expect before.allows("bo", db => db.edit_game(game => game.throw(54)))
  expect before.allows("lou", db => db.edit_game(game => game.move_to(:called_off("lou"))))
  expect not before.allows(each("ann", "lou"), db => db.edit_game(game => game.take_back()))

  // Forgetting the take-back would make Ann's 60 look like the latest turn.
  expect not before.allows("lou", db => db.edit_game(game => { game.taken_back = none }))
}

test "nobody takes back their opponent's turn" {
  (role, who) = (each(Role.regular, Role.landlord), each("ann", "bo"))
  expect pub_after([60]).allows_as(role, who, db => db.edit_game(game => game.take_back()))
    == (who == "ann")
  expect pub_after([60, 45]).allows_as(role, who, db => db.edit_game(game => game.take_back()))
    == (who == "bo")
}

// ## Finishing

// Ann needs a double, and is to throw with 121 left.
fn pub_with_double() -> State {
  var sample = pub_after([])
  sample.edit_game(game => { game.leg = leg_after(301, 301, [180, 0], only_home) })
  sample
}

test "who needs a double is settled at the challenge, by the season's finish" {
  var before = pub_in_season()
  shortest: handicap.DoubleStart = each(301, 302)
  before.edit_limits(limits => { limits.finish = :double_from(shortest) })
  (home, away) = (each(false, true), each(false, true))
  game = Game { ..challenge("ann", "bo"), leg: leg_after(301, 301, [], Pair { home, away }) }
  expect before.allows("ann", db => db.add_game("new", game))
    == (home == away and home == (shortest == 301))
}

test "who needs a double never changes" {
  before = pub_with_double()
  expect not before.allows("lou", db => db.edit_game(game => {
    game.leg.needs_double.home = false
  }))

  expect not before.allows("lou", db => db.edit_game(game => { game.leg.needs_double.away = true }))
  expect before.allows("lou", db => db.edit_limits(limits => { limits.finish = :double_for_all }))
}

test "whoever needs a double busts on 1, and on zero without one" {
  (total, is_bust) = (Total(each(119, 120, 121)), each(false, true))
  expect pub_with_double().allows_turn("ann", Turn { side: :home, total, is_bust })
    == (is_bust == (total > 119))
}

test "a double is recorded only on a win that needed one, and that it could have ended" {
  win = Turn { side: :home, total: 121, is_bust: false, double: Double.bed(14) }
  expect pub_with_double().allows_turn("ann", win)
  expect not pub_with_double().allows_turn("ann", Turn { ..win, double: Double.bed(1) })
  expect not pub_with_double().allows_turn("ann", Turn { ..win, total: 60 })
  expect not pub_with_double().allows_turn("ann", Turn { ..win, is_bust: true })
  expect not pub_after([180, 0]).allows_turn("ann", win)
}

// ## Starts

fn State.edit_limits(edit self, change: fn(edit Limits)) {
  _ = @seasons.update(1, season => change(edit season.limits))
}

test "a game begins from each player's current start" {
  leg = each(leg_after(281, 301, []), leg_after(301, 321, []))
  expect not pub_in_season()
    .allows("ann", db => db.add_game("new", Game { ..challenge("ann", "bo"), leg }))
}

test "a start changes only when that player's game is confirmed" {
  var before = pub_after([180, 0, 121])
  expect not before.allows("lou", db => db.move_start("ann", 321))
  expect not before.allows("lou", db => db.edit_limits(limits => { limits.opening = 401 }))
  expect not before.allows("lou", db => {
    db.confirm_anns_win("lou")
    db.move_start("cy", 321)
  })

  before.confirm_anns_win("bo")
  expect not before.allows("lou", db => db.move_start("ann", 341))
  expect not before.allows("lou", db => db.starts.remove((1, "ann")))
}

test "confirming a game raises the winner's start and lowers the loser's" {
  (player_id, wrong_start) = (each("ann", "bo"), each(261, 301, 341))
  expect not pub_after([180, 0, 121]).allows("bo", db => {
    db.confirm_anns_win("bo")
    db.move_start(player_id, wrong_start)
  })
}

test "a confirmed game records the starts that were saved" {
  next_starts: Pair<Start> = each(Pair { home: 341, away: 281 }, Pair { home: 321, away: 261 })
  expect not pub_after([180, 0, 121]).allows("bo", db => {
    db.confirm_anns_win("bo")
    db.edit_game(game => game.move_to(:confirmed(Confirmation {
      by: "bo",
      at: Moment.epoch(),
      next_starts,
    })))
  })
}

test "every start is within its season's limits" {
  var before = pub_after([180, 0, 121])
  before.confirm_anns_win("bo")
  expect before.allows("lou", db => db.edit_limits(limits => { limits.longest = 321 }))
  expect not before.allows("lou", db => db.edit_limits(limits => { limits.longest = 320 }))
  expect not before.allows("lou", db => db.edit_limits(limits => { limits.shortest = 282 }))
}

// ## Carrying starts over

fn spring(limits: Limits = handicap.usual_limits) -> Season {
  Season { ..winter(), name: "Spring", limits: Limits { ..limits, carries_starts: true } }
}

// Ann ended Winter on 321 and Bo on 281. Cy didn't play.
fn pub_after_winter() -> State {
  var sample = pub_after([180, 0, 121])
  sample.confirm_anns_win("bo")
  sample.end_winter()
  sample
}

fn State.carry_starts(edit self, carries_starts: Bool) {
  _ = @seasons.update(2, season => { season.limits.carries_starts = carries_starts })
}

fn pub_in_spring(carries_starts: Bool) -> State {
  var sample = pub_after_winter()
  sample.put_season(2, spring())
  sample.carry_starts(carries_starts)
  sample
}

fn ann_against_cy(anns_start: Start) -> Game {
  Game { ..challenge("ann", "cy"), season: 2, leg: leg_after(anns_start, 301, []) }
}

test "a game begins from a carried start just if the season carries starts over" {
  (carries_starts, start) = (each(false, true), Start(each(301, 321)))
  expect pub_in_spring(carries_starts)
      .allows("ann", db => db.add_game("new", ann_against_cy(start)))
    == (carries_starts == (start == 321))
}

test "whether starts are carried over is fixed by the season's first challenge" {
  was_carrying = each(false, true)
  var before = pub_in_spring(was_carrying)
  expect before.allows("lou", db => db.carry_starts(not was_carrying))
  before.add_game("new", ann_against_cy(if was_carrying { 321 } else { 301 }))
  expect not before.allows("lou", db => db.carry_starts(not was_carrying))
}

test "starts are carried over from the latest season that has a confirmed game" {
  var before = pub_after_winter()
  before.put_season(2, Season { ..winter(), ended: Moment.epoch() })
  if each(false, true) { before.put_season(3, winter()) }
  carries_from: Int? = each(none, some(0), some(1), some(2), some(3))
  expect before.allows("lou", db => db.put_season(3, Season { ..spring(), carries_from }))
    == (carries_from == 1)

  // One that was saved as carrying from the empty season has to go on doing so.
  before.put_season(3, spring())
  expect before.allows("lou", db => db.put_season(3, Season { ..spring(), carries_from }))
    == (carries_from is none or carries_from == 2)
}

test "the first season's starts are passed over once a later one has some" {
  var before = pub_after_winter()
  before.put_season(2, Season { ..winter(), ended: Moment.epoch() })
  before.starts.put((2, "cy"), MovedStart { start: 321, game_id: "game" })
  source = each(1, 2)
  expect before.allows("lou", db => db.put_season(3, Season { ..spring(), carries_from: source }))
    == (source == 2)
}

test "if no season has a confirmed game, the first stands in as the source" {
  var before = pub_in_season()
  before.end_winter()
  before.put_season(2, Season { ..winter(), ended: Moment.epoch() })
  carries_from: Int? = each(none, some(0), some(1), some(2), some(3))
  expect before.allows("lou", db => db.put_season(3, Season { ..spring(), carries_from }))
    == (carries_from == 1)
}

test "a carried start is within its season's limits" {
  (shortest, longest) = (Start(each(281, 282)), Start(each(320, 321)))
  season = spring(Limits { ..handicap.usual_limits, shortest, longest })
  before = each(pub_after_winter(), pub_in_spring(false), pub_in_spring(true))
  expect before.allows("lou", db => db.put_season(2, season))
    == (shortest == 281 and longest == 321)
}

test "a season that has ended keeps its starts, even if a game in it were somehow still open" {
  var before = pub_after([180, 0, 121])
  expect before.allows("bo", db => db.confirm_anns_win("bo"))
  before.end_winter()
  expect not before.allows("bo", db => db.confirm_anns_win("bo"))
}

test "a carried start isn't saved as though it had been played for" {
  expect not pub_in_spring(true).allows("lou", db => {
    db.starts.put((2, "ann"), MovedStart { start: 321, game_id: "game" })
  })
}
