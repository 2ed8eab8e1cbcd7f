// What people do to a game. referee.stet says who may.
//
// rules.stet can't see a call, so it would pass a mutation that refused everyone, or saved
// something other than what was sent. The claims here rule those out.
import calls { Seen }
import server/backend { Tx, User }
import ../share/darts { Total }
import ../share/doubles { Answer }
import ../share/sides { Pair, Side }
import ./game { Game, Stamp }
import ./games
import ./scoring { Leg, Turn }
import ./state { as_regular, is_landlord, is_unsettled, never_goes_back, State }

// Returns the new game's id.
export mutation challenge(
  user: User,
  edit db: State,
  edit tx: Tx,
  opponent_id: Text,
  first: Side,
) -> Text {
  claim succeeds == (old db).may_challenge(user, opponent_id)
  claim if succeeds {
    db.saved_game(result) is some(game)
      and game.players == Pair { home: user.id, away: opponent_id }
      and game.leg.first == first
  }

  viewer = as_regular(user)
  if db.challenge_refusal(viewer, opponent_id) is some(reason) { fail calls.invalid(reason) }

  id = tx.new_id()
  season = db.season_count(viewer)
  players = Pair { home: viewer.id, away: opponent_id }
  starts = Pair {
    home: db.start(viewer, season, viewer.id),
    away: db.start(viewer, season, opponent_id),
  }

  finish = db.season(viewer, season).limits.finish
  needs_double = Pair {
    home: finish.needs_double(starts.home),
    away: finish.needs_double(starts.away),
  }

  leg = Leg(starts, first, needs_double)
  db.add_game(id, Game { season, players, began: tx.now, leg })
  id
}

export mutation accept(user: User, edit db: State, seen: Seen<Stamp>) {
  spec id = seen.value.id
  claim succeeds == (old db).is_fair_call(user, seen.value, :accept)
  claim db.keeps_other_games(old db, id)
  claim if succeeds { db.saved_game(id)?.stage is some(:playing) }

  var game = db.game_for(as_regular(user), seen, :accept)
  game.move_to(:playing)
  db.put_game(seen.value.id, game)
}

export mutation throw(
  user: User,
  edit db: State,
  seen: Seen<Stamp>,
  total: Total,
  answer: Answer? = none,
) {
  spec id = seen.value.id
  spec answer_fits = (old db).saved_game(id) is some(was) and was.leg.takes_answer(total, answer)
  claim succeeds == ((old db).is_fair_call(user, seen.value, :throw) and answer_fits)
  claim if fails { identical(db, old db) }
  claim db.keeps_other_games(old db, id)

  // One turn is added, which is the caller's and has the total and the double that they sent.
  spec double = if answer is some(:hit(named)) { some(named) } else { none }
  claim if succeeds {
    (old db).saved_game(id) is some(was)
      and was.side_of(user.id) is some(side)
      and db.saved_game(id) is some(now)
      and now.leg.turns
        == was.leg.turns + [Turn { side, total, is_bust: was.leg.busts(total, double), double }]
  }

  var game = db.game_for(as_regular(user), seen, :throw)
  if game.leg.answer_refusal(total, answer) is some(reason) { fail calls.invalid(reason) }
  game.throw(total, answer?.double())
  db.put_game(seen.value.id, game)
}

export mutation take_back(user: User, edit db: State, seen: Seen<Stamp>) {
  spec id = seen.value.id
  claim succeeds == (old db).is_fair_call(user, seen.value, :take_back)
  claim db.keeps_other_games(old db, id)
  claim if succeeds {
    (old db).saved_game(id) is some(was)
      and db.saved_game(id) is some(now)
      and now.taken_back is some(latest)
      and was.leg.turns == now.leg.turns + [latest]
  }

  var game = db.game_for(as_regular(user), seen, :take_back)
  game.take_back()
  db.put_game(seen.value.id, game)
}

export mutation confirm(user: User, edit db: State, edit tx: Tx, seen: Seen<Stamp>) {
  spec id = seen.value.id

  // By rules.stet, a game begins in a running season, and no season is ever removed.
  spec has_season =
    (old db).saved_game(id) is some(was) and (old db).saved_season(was.season) is not none
  claim succeeds == ((old db).is_fair_call(user, seen.value, :confirm) and has_season)
  claim db.keeps_other_games(old db, id)
  claim if succeeds { db.saved_game(id)?.stage is some(:confirmed(_)) }

  viewer = as_regular(user)
  game = db.game_for(viewer, seen, :confirm)
  winner = game.leg.winner() else panic("the referee only lets a won game be confirmed")
  db.confirm_game(viewer, seen.value.id, winner, edit tx)
}

export mutation ask_to_stop(user: User, edit db: State, seen: Seen<Stamp>) {
  spec id = seen.value.id
  claim succeeds == (old db).is_fair_call(user, seen.value, :ask_to_stop)
  claim db.keeps_other_games(old db, id)
  claim if succeeds {
    db.saved_game(id) is some(now)
      and now.wants_to_stop is some(side)
      and now.players.get(side) == user.id
  }

  var game = db.game_for(as_regular(user), seen, :ask_to_stop)
  game.wants_to_stop = game.side_of(user.id)
  db.put_game(seen.value.id, game)
}

// This also declines or withdraws a challenge.
export mutation call_off(user: User, edit db: State, seen: Seen<Stamp>) {
  spec id = seen.value.id
  claim succeeds == (old db).is_fair_call(user, seen.value, :call_off)
  claim db.keeps_other_games(old db, id)
  claim if succeeds { db.saved_game(id)?.stage is some(:called_off(_)) }

  var game = db.game_for(as_regular(user), seen, :call_off)
  game.move_to(:called_off(user.id))
  db.put_game(seen.value.id, game)
}

// Nothing calls this. It's here to prove that once a turn is saved, a copy is refused however late
// it comes, and whatever double it names. `later` is the saved data after each change in between.
// Those may be any changes that keep one of the rules in rules.stet, so this covers a take-back,
// and mutations yet to be written.
pub fn a_turn_sent_twice_counts_once(
  user: User,
  edit db: State,
  seen: Seen<Stamp>,
  total: Total,
  answer: Answer?,
  second_answer: Answer?,
  later: [State],
) -> ProofOnly<Bool> {
  claim result

  id = seen.value.id
  throw(user, edit db, seen, total, answer) catch _ { return proof_only(true) }
  spec var kept_rule = true
  for next in later {
    invariant if kept_rule {
      db.saved_game(id) is some(game) and game.revision > seen.value.revision
    }

    spec kept_rule = kept_rule and never_goes_back(db.saved_game(id), next.saved_game(id))
    db = copy next
  }

  throw(user, edit db, seen, total, second_answer) catch _ { return proof_only(true) }
  proof_only(not kept_rule)
}

// Nothing calls this either. It proves that the next starts which a screen shows are the ones that
// confirming saves, if nothing has changed in between.
pub fn confirming_saves_the_starts_shown(
  user: User,
  edit db: State,
  edit tx: Tx,
  seen: Seen<Stamp>,
) -> ProofOnly<Bool> {
  claim result

  shown = games.details(user, db, seen.value.id) catch _ { return proof_only(true) }
  confirm(user, edit db, edit tx, seen) catch _ { return proof_only(true) }
  proof_only(
    db.saved_game(seen.value.id) is some(game) and every side: Side {
      db.saved_start(game.season, game.players.get(side)) is some(saved)
        and shown.summary.scores.get(side).next_start == saved
    }
  )
}

// Nor this. It proves that a landlord can close any open game, even one that they've lost.
pub fn a_landlord_can_close_any_game(user: User, edit db: State, edit tx: Tx, seen: Seen<Stamp>) {
  spec id = seen.value.id
  claim if is_landlord(user)
      and (old db).saved_game(id) is some(was)
      and is_unsettled(was)
      and was.revision == seen.value.revision
      and (old db).saved_season(was.season) is not none {
    succeeds and db.saved_game(id) is some(closed) and not is_unsettled(closed)
  }

  call_off(user, edit db, seen) catch _ { confirm(user, edit db, edit tx, seen) }
}
