// What's happening in a game, in words for the person who's looking at it.
import ../../share/doubles { Bust, bust_of }
import ../../share/sides { Side }
import ../../src/games { ChalkLine, Details, Score }

pub fn name_of(game: Details, side: Side) -> Text { game.summary.scores.get(side).name }

pub fn subject(game: Details, side: Side) -> Text {
  if game.my_side == side { "You" } else { name_of(game, side) }
}

pub fn headline(game: Details) -> Text {
  if game.summary.winner is some(side) { return "{subject(game, side)} won" }
  if game.summary.phase is :challenged {
    if game.my_side == :away { return "{name_of(game, :home)} has challenged you" }
    return "Waiting for {name_of(game, :away)} to accept"
  }

  side = game.summary.thrower else return "Called off"
  if game.my_side == side { "Your throw" } else { "{name_of(game, side)} to throw" }
}

pub fn remark(game: Details) -> Text? {
  match game.summary.phase {
    :challenged => "{subject(game, try game.summary.thrower)} will throw first."
    :playing => {
      turn = game.taken_back else return bust_remark(game)
      "{name_of(game, turn.side)}'s {turn.total} was taken back."
    }
    :won => {
      loser = name_of(game, (try game.summary.winner).other())
      "The starts move once {loser} or any landlord confirms it."
    }
    :confirmed => "Confirmed by {try game.closed_by}."
    :called_off => "{try game.closed_by} called it off, so no starts moved."
  }
}

fn bust_remark(game: Details) -> Text? {
  side = (try game.latest).side
  line = try game.chalk.get(side).last()
  reason = try why_bust(line, game.summary.scores.get(side))
  "{name_of(game, side)}'s {line.total} was bust: {reason}."
}

// Someone who needs no double can bust in only one way, which needs no explaining.
pub fn why_bust(line: ChalkLine, score: Score) -> Str? {
  if not line.is_bust or not score.needs_double { return none }

  // A bust leaves what the player had before it.
  describe(try bust_of(line.left, line.total, needs_double: true, has_hit_double: false))
}

table describe(bust: Bust) -> Str {
  :below_zero         => "it would go below zero"
  :leaves_one         => "it would leave 1"
  :no_double          => "no double"
  :no_possible_double => "it can't end on a double"
}
