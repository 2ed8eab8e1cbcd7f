// What people do to a game. referee.stet says who may.
import calls { Seen }
import server/backend { Now, Tx, User }
import ../share/darts { Total }
import ../share/sides { Pair, Side }
import ./game { Game, Stamp }
import ./scoring { Leg }
import ./state { as_regular, State, Viewer }

// Returns the new game's id.
export mutation challenge(
  user: User,
  edit db: State,
  edit tx: Tx,
  opponent_id: Text,
  first: Side,
) -> Text {
  viewer = as_regular(user)
  season = db.running_season(viewer)
    else fail calls.invalid("No season is running. Ask the landlord to open one.")
  check_both_are_free(db, viewer, opponent_id)

  id = tx.new_id()
  players = Pair { home: viewer.id, away: opponent_id }
  starts = Pair {
    home: db.start(viewer, season, viewer.id),
    away: db.start(viewer, season, opponent_id),
  }

  db.add_game(id, Game { season, players, began: tx.now, leg: Leg(starts, first) })
  id
}

fn check_both_are_free(db: State, viewer: Viewer, opponent_id: Str) {
  if opponent_id == viewer.id { fail calls.invalid("You can't play against yourself.") }
  if not db.is_regular(viewer, viewer.id) or not db.is_regular(viewer, opponent_id) {
    fail calls.invalid("Only regulars can play.")
  }

  if db.is_in_game(viewer, viewer.id) {
    fail calls.invalid("You're already in a game. That has to be confirmed or called off first.")
  }

  if db.is_in_game(viewer, opponent_id) {
    fail calls.invalid("{db.name_of(viewer, opponent_id)} is already in a game.")
  }
}

export mutation accept(user: User, edit db: State, seen: Seen<Stamp>) {
  var game = db.game_for(as_regular(user), seen, :accept)
  game.move_to(:playing)
  db.put_game(seen.value.id, game)
}

export mutation throw(user: User, edit db: State, seen: Seen<Stamp>, total: Total) {
  var game = db.game_for(as_regular(user), seen, :throw)
  game.throw(total)
  db.put_game(seen.value.id, game)
}

export mutation take_back(user: User, edit db: State, seen: Seen<Stamp>) {
  var game = db.game_for(as_regular(user), seen, :take_back)
  game.take_back()
  db.put_game(seen.value.id, game)
}

export mutation confirm(user: User, now: Now, edit db: State, seen: Seen<Stamp>) {
  viewer = as_regular(user)
  game = db.game_for(viewer, seen, :confirm)
  winner = game.leg.winner() else panic("the referee only lets a won game be confirmed")
  db.confirm_game(viewer, seen.value.id, winner, now)
}

export mutation ask_to_stop(user: User, edit db: State, seen: Seen<Stamp>) {
  var game = db.game_for(as_regular(user), seen, :ask_to_stop)
  game.wants_to_stop = game.side_of(user.id)
  db.put_game(seen.value.id, game)
}

// This also declines or withdraws a challenge.
export mutation call_off(user: User, edit db: State, seen: Seen<Stamp>) {
  var game = db.game_for(as_regular(user), seen, :call_off)
  game.move_to(:called_off(user.id))
  db.put_game(seen.value.id, game)
}

// Nothing calls this. It's here to be proved.
pub fn a_turn_sent_twice_counts_once(
  user: User,
  edit db: State,
  seen: Seen<Stamp>,
  total: Total,
) -> Bool {
  claim result

  throw(user, edit db, seen, total) catch _ { return true }
  throw(user, edit db, seen, total) catch _ { return true }
  false
}
