// What the page is shown of a game.
import fields
import server/backend { User }
import ../share/sides { Pair, Side }
import ./game { Game, Stamp }
import ./referee { Action }
import ./scoring { Leg, Turn }
import ./state { as_regular, is_let_in, may, State, Viewer }
import ./true_scores {
  counts_down, is_true_chalk, is_true_closer, is_true_summary, points, turns_of,
}

pub type Phase = challenged | playing | won | confirmed | called_off

// `next_start` is there once the game is won, though it only takes effect when that's confirmed.
pub data Score {
  player_id: Text,
  name: Text,
  start: Int,
  left: Int,
  needs_double: Bool,
  next_start: Int?,
}

// `thrower` is whoever throws next, for as long as there's a turn to come.
pub data Summary {
  key id: Text,
  phase: Phase,
  began: Moment,
  scores: Pair<Score>,
  thrower: Side?,
  winner: Side?,
}

// A turn as it's chalked up, with what it left.
pub data ChalkLine { total: Int, is_bust: Bool, left: Int }

pub data Details {
  summary: Summary,
  stamp: Stamp,
  season_name: Text,
  chalk: Pair<List<ChalkLine>>,
  latest: Turn?,
  taken_back: Turn?,
  wants_to_stop: Side?,
  closed_by: Text?,  // the name of whoever confirmed it or called it off
  my_side: Side?,
  my_actions: List<Action>,
  may_rematch: Bool,
}

// A confirmed game. `turn_count` is how many turns the winner took.
pub data GameResult {
  id: Text,
  began: Moment,
  winner: Text,
  winner_start: Int,
  turn_count: Int,
  winning_total: Int,
  winning_double: Text?,
  loser: Text,
  loser_left: Int,
}

pub GameResult is fields.Fields

export query details(user: User, db: State, id: Text) -> Details {
  spec exists = db.saved_game(id) is some(saved) and db.saved_season(saved.season) is not none
  claim succeeds == (is_let_in(user) and exists)
  claim if succeeds and db.saved_game(id) is some(saved) {
    result.summary.id == id and is_true_summary(result.summary, db, saved)
  }

  claim if succeeds and db.saved_game(id) is some(saved) {
    is_true_chalk(result.chalk.home, saved.leg, :home)
      and is_true_chalk(result.chalk.away, saved.leg, :away)
      and result.latest == saved.leg.turns.last()
  }

  // The page says "Your throw" and "You won" by this.
  claim if succeeds and db.saved_game(id) is some(saved) {
    result.my_side == saved.side_of(user.id)
  }

  // This is how a player finds out what their opponent or the landlord has done.
  claim if succeeds and db.saved_game(id) is some(saved) {
    result.taken_back == saved.taken_back
      and result.wants_to_stop == saved.wants_to_stop
      and is_true_closer(result.closed_by, db, saved)
  }

  // The screen offers just the moves that would be accepted, if they were sent with its stamp.
  claim if succeeds {
    result.stamp.id == id and every action: Action {
      result.my_actions.has(action) == db.is_fair_call(user, result.stamp, action)
    }
  }

  // A confirmed game's players are offered a rematch just if that challenge would be accepted.
  claim if succeeds and db.saved_game(id) is some(saved) {
    result.may_rematch
      == (saved.stage is :confirmed(_)
        and saved.side_of(user.id) is some(side)
        and db.may_challenge(user, saved.players.get(side.other())))
  }

  viewer = as_regular(user)
  game = db.game(viewer, id)
  Details {
    summary: summarize(db, viewer, id, game),
    stamp: Stamp { id, revision: game.revision },
    season_name: db.season(viewer, game.season).name,
    chalk: Pair { home: chalk_up(game.leg, :home), away: chalk_up(game.leg, :away) },
    latest: game.leg.turns.last(),
    taken_back: game.taken_back,
    wants_to_stop: game.wants_to_stop,
    closed_by: game.closed_by().map(closer => db.name_of(viewer, closer)),
    my_side: game.side_of(viewer.id),
    my_actions: Action.all.filter(action => viewer.refusal(game, action) is none),
    may_rematch: may_rematch(db, viewer, game),
  }
}

fn may_rematch(db: State, viewer: Viewer, game: Game) -> Bool {
  side = game.side_of(viewer.id) else return false
  game.stage is :confirmed(_)
    and db.challenge_refusal(viewer, game.players.get(side.other())) is none
}

// The newest comes first.
export query results(user: User, db: State, season: Int) -> List<GameResult> {
  viewer = as_regular(user)
  db.confirmed_games(viewer, season).map(((id, game)) => result_of(db, viewer, id, game)).reversed()
}

fn result_of(db: State, viewer: Viewer, id: Str, game: Game) -> GameResult {
  side = game.leg.winner() else panic("only a won game is confirmed")
  winning_turn = game.leg.turns.last() else panic("it takes a turn to win")
  GameResult {
    id,
    began: game.began,
    winner: db.name_of(viewer, game.players.get(side)),
    winner_start: game.leg.starts.get(side),
    turn_count: game.leg.turns.count(turn => turn.side == side),
    winning_total: winning_turn.total,
    winning_double: winning_turn.double?.label(),
    loser: db.name_of(viewer, game.players.get(side.other())),
    loser_left: game.leg.left(side.other()),
  }
}

pub fn summarize(db: State, viewer: Viewer, id: Str, game: Game) -> Summary {
  claim if succeeds { result.id == id and is_true_summary(result, db, game) }

  phase = phase_of(game)
  Summary {
    id,
    phase,
    began: game.began,
    scores: Pair { home: score(db, viewer, game, :home), away: score(db, viewer, game, :away) },
    thrower: if phase is :challenged | :playing { game.leg.thrower() } else { none },
    winner: if phase is :won | :confirmed { game.leg.winner() } else { none },
  }
}

fn phase_of(game: Game) -> Phase {
  match game.stage {
    :challenged => :challenged
    :playing => if game.leg.winner() is none { :playing } else { :won }
    :confirmed(_) => :confirmed
    :called_off(_) => :called_off
  }
}

fn score(db: State, viewer: Viewer, game: Game, side: Side) -> Score {
  player_id = game.players.get(side)
  Score {
    player_id,
    name: db.name_of(viewer, player_id),
    start: game.leg.starts.get(side),
    left: game.leg.left(side),
    needs_double: game.leg.needs_double.get(side),
    next_start: match (game.stage, game.leg.winner()) {
      (:confirmed(confirmation), _) => confirmation.next_starts.get(side)
      (:playing, some(winner)) => db.next_starts(viewer, game, winner).get(side)
      else => none
    },
  }
}

fn chalk_up(leg: Leg, side: Side) -> List<ChalkLine> {
  claim is_true_chalk(result, leg, side)

  var lines = List<ChalkLine>(), left: Int = leg.starts.get(side)
  for at, turn in leg.turns {
    invariant counts_down(lines, leg.starts.get(side), turns_of(leg.turns[..at], side))
    invariant left == leg.starts.get(side) - points(turns_of(leg.turns[..at], side))

    if turn.side != side { continue }
    left -= turn.points_for(side)
    lines.push(ChalkLine { total: turn.total, is_bust: turn.is_bust, left })
  }

  lines
}
