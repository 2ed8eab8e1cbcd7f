// What a screen has to be told about a saved game. The queries' claims use these. They don't call
// the code that works the scores out, so a slip there can't pass here.
import ../share/sides { Side }
import ./game { Game }
import ./games { ChalkLine, Phase, Score, Summary }
import ./scoring { Leg, Turn }
import ./state { State }

pub spec fn points(turns: [Turn]) -> Int {
  turns.sum(turn => if turn.is_bust { 0 } else { turn.total })
}

pub spec fn turns_of(turns: [Turn], side: Side) -> [Turn] {
  turns.filter(turn => turn.side == side)
}

spec fn remaining(leg: Leg, side: Side) -> Int {
  leg.starts.get(side) - points(turns_of(leg.turns, side))
}

spec fn side_on_zero(leg: Leg) -> Side? {
  if remaining(leg, :home) == 0 { return :home }
  if remaining(leg, :away) == 0 { :away } else { none }
}

spec fn next_to_throw(leg: Leg) -> Side {
  if leg.turns.last() is some(latest) { latest.side.other() } else { leg.first }
}

spec fn next_start(db: State, game: Game, side: Side) -> Int? {
  if game.stage is :confirmed(confirmation) { return confirmation.next_starts.get(side) }
  if game.stage is not :playing { return none }
  winner = try side_on_zero(game.leg)
  limits = (try db.saved_season(game.season)).limits
  start = db.stands_on(game.season, limits, game.players.get(side))
  moved = if side == winner { start + limits.win_step } else { start - limits.loss_step }
  min(max(moved, limits.shortest), limits.longest)
}

spec fn is_true_score(score: Score, db: State, game: Game, side: Side) -> Bool {
  score.player_id == game.players.get(side)
    and db.goes_by(score.player_id, score.name)
    and score.start == game.leg.starts.get(side)
    and score.left == remaining(game.leg, side)
    and score.needs_double == game.leg.needs_double.get(side)
    and score.next_start == next_start(db, game, side)
}

pub spec fn is_true_summary(summary: Summary, db: State, game: Game) -> Bool {
  winner = side_on_zero(game.leg)
  shown = (summary.phase, summary.thrower, summary.winner)
  is_true_score(summary.scores.home, db, game, :home)
    and is_true_score(summary.scores.away, db, game, :away)
    and match game.stage {
      :challenged => shown == (Phase.challenged, some(next_to_throw(game.leg)), none)
      :playing if winner is none => shown == (Phase.playing, some(next_to_throw(game.leg)), none)
      :playing => shown == (Phase.won, none, winner)
      :confirmed(_) => shown == (Phase.confirmed, none, winner)
      :called_off(_) => shown == (Phase.called_off, none, none)
    }
}

pub spec fn is_true_closer(shown: Text?, db: State, game: Game) -> Bool {
  match game.stage {
    :confirmed(confirmation) => shown is some(name) and db.goes_by(confirmation.by, name)
    :called_off(by) => shown is some(name) and db.goes_by(by, name)
    :challenged | :playing => shown is none
  }
}

// There's a line for each of this side's turns, in order, with what they had left after it.
pub spec fn is_true_chalk(lines: [ChalkLine], leg: Leg, side: Side) -> Bool {
  counts_down(lines, leg.starts.get(side), turns_of(leg.turns, side))
}

pub spec fn counts_down(lines: [ChalkLine], start: Int, turns: [Turn]) -> Bool {
  lines.size == turns.size and every i, line in lines {
    line.total == turns[i].total
      and line.is_bust == turns[i].is_bust
      and line.left == start - points(turns[..i + 1])
  }
}
