// Who may do what to a game. The mutations and the game's screen both ask this, so the page offers
// only what the server would allow.
import ../share/sides { Side }
import ./game { Game }

pub type Action = accept | throw | take_back | confirm | ask_to_stop | call_off

// `side` is none for someone who isn't playing in this game.
pub data Asker { side: Side?, is_landlord: Bool }

// Returns why the asker may not do this now, or none if they may.
pub fn refusal(game: Game, asker: Asker, action: Action) -> Str? {
  // The saved data's rules would all hold if everything were refused, so these say what's allowed.
  spec is_playing = game.stage is :playing
  claim if action is :accept {
    (result is none) == (game.stage is :challenged and asker.side == :away)
  }

  claim if action is :throw {
    (result is none)
      == (is_playing and game.leg.winner() is none and asker.side == game.leg.thrower())
  }

  spec is_player = asker.side is not none
  claim if action is :take_back {
    (result is none)
      == (is_playing
        and game.taken_back is none
        and game.leg.turns.last() is some(latest)
        and (asker.side == latest.side or (asker.is_landlord and not is_player)))
  }

  claim if action is :confirm {
    (result is none)
      == (is_playing
        and game.leg.winner() is some(winner)
        and (asker.side == winner.other() or asker.is_landlord))
  }

  spec has_lost = game.leg.winner() is some(winner) and asker.side == winner.other()
  spec decides_alone = asker.is_landlord and not has_lost
  claim if action is :ask_to_stop {
    (result is none)
      == (is_playing and is_player and not decides_alone and game.wants_to_stop is none)
  }

  spec opponent_has_asked = asker.side is some(own) and game.wants_to_stop == own.other()
  claim if action is :call_off {
    (result is none) == match game.stage {
      :challenged => is_player or asker.is_landlord
      :playing => opponent_has_asked or decides_alone
      :confirmed(_) | :called_off(_) => false
    }
  }

  // An onlooker can't touch a game, and a player can't walk out of one that's going badly.
  claim if asker.side is none and not asker.is_landlord { result is not none }
  claim if action is :call_off and is_playing and not asker.is_landlord and result is none {
    game.wants_to_stop is not none and game.wants_to_stop != asker.side
  }

  if game.stage is :confirmed(_) { return "This game has already been confirmed." }
  if game.stage is :called_off(_) { return "This game has been called off." }
  if asker.side is none and not asker.is_landlord { return "You aren't playing in this game." }
  if game.stage is :challenged { return refusal_until_accepted(action, asker.side) }
  match action {
    :accept => "This game has already begun."
    :throw => throw_refusal(game, asker)
    :take_back => take_back_refusal(game, asker)
    :confirm => confirm_refusal(game, asker)
    :ask_to_stop => ask_to_stop_refusal(game, asker)
    :call_off => call_off_refusal(game, asker)
  }
}

table refusal_until_accepted(action: Action, side: Side?) -> Str? {
  :accept   | some(:away) => none
  :accept   | _           => "Only the person who was challenged can accept."
  :call_off | _           => none
  _         | _           => "This challenge hasn't been accepted yet."
}

fn throw_refusal(game: Game, asker: Asker) -> Str? {
  if game.leg.winner() is not none { return "This game has been won." }
  if asker.side != game.leg.thrower() { return "It isn't your turn." }
  none
}

fn take_back_refusal(game: Game, asker: Asker) -> Str? {
  latest = game.leg.turns.last() else return "There's no turn to take back."
  if game.taken_back is not none {
    return "The latest turn has already been taken back, and those before it stand."
  }

  if asker.side == latest.side or (asker.is_landlord and asker.side is none) { return none }
  "Only the latest turn can be taken back, and that isn't yours."
}

fn confirm_refusal(game: Game, asker: Asker) -> Str? {
  winner = game.leg.winner() else return "Nobody has won this game yet."
  if asker.side == winner.other() or asker.is_landlord { return none }
  "Only the loser or the landlord can confirm a game."
}

fn ask_to_stop_refusal(game: Game, asker: Asker) -> Str? {
  if may_call_off_alone(game, asker) { return "The landlord can call a game off without asking." }
  if game.wants_to_stop is not none { return "One of you has already asked to call it off." }
  none
}

fn call_off_refusal(game: Game, asker: Asker) -> Str? {
  if may_call_off_alone(game, asker) or asker.side == game.wants_to_stop?.other() { return none }
  if asker.is_landlord {
    return "You've lost this game, so it takes both players or another landlord to call it off."
  }

  "It takes both players or the landlord to call a game off."
}

// A landlord keeps this power in their own game until they lose it, since an opponent may walk out.
fn may_call_off_alone(game: Game, asker: Asker) -> Bool {
  if game.leg.winner() is some(winner) and asker.side == winner.other() { return false }
  asker.is_landlord
}
