// What's happening in a game, in words for the person who's looking at it.
import ../../share/sides { Side }
import ../../src/games { Details }

pub fn name_of(game: Details, side: Side) -> Text { game.summary.scores.get(side).name }

pub fn subject(game: Details, side: Side) -> Text {
  if game.my_side == side { "You" } else { name_of(game, side) }
}

pub fn headline(game: Details) -> Text {
  if game.summary.winner is some(side) { return "{subject(game, side)} won" }
  if game.summary.phase is :challenged {
    if game.my_side == :away { return "{name_of(game, :home)} has challenged you" }
    return "Waiting for {name_of(game, :away)} to accept"
  }

  side = game.summary.thrower else return "Called off"
  if game.my_side == side { "Your throw" } else { "{name_of(game, side)} to throw" }
}

pub fn remark(game: Details) -> Text? {
  match game.summary.phase {
    :challenged => "{subject(game, try game.summary.thrower)} will throw first."
    :playing => {
      turn = try game.taken_back
      "{name_of(game, turn.side)}'s {turn.total} was taken back."
    }
    :won => {
      loser = name_of(game, (try game.summary.winner).other())
      "The starts move once {loser} or any landlord confirms it."
    }
    :confirmed => "Confirmed by {try game.closed_by}."
    :called_off => "{try game.closed_by} called it off, so no starts moved."
  }
}
