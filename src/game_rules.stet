// What the rules about games in rules.stet mean. These judge a change by the rows before and after
// it. They don't ask the referee, so a slip there can't pass here.
part of state

fn all_new_games(before: State, after: State, rule: fn(Game) -> Bool) -> Bool {
  after.games.all_changes(before.games, (_, was, now) => {
    if was is none and now is some(added) { rule(added) } else { true }
  })
}

fn all_edited_games(before: State, after: State, rule: fn(Game, Game) -> Bool) -> Bool {
  after.games.all_changes(before.games, (_, was, now) => {
    if was is some(earlier) and now is some(later) { rule(earlier, later) } else { true }
  })
}

fn is_fair_challenge(after: State, game: Game, tx: Tx) -> Bool {
  after.is_running(game.season)
    and is_by(game, :home, tx)
    and game.stage is :challenged
    and game.leg.turns.is_empty()
    and may_enter(after, game, :home)
    and may_enter(after, game, :away)
}

fn may_enter(after: State, game: Game, side: Side) -> Bool {
  player_id = game.players.get(side)
  after.players.get(player_id)?.is_regular == true
    and after.games.count_by(it => it.open_for_player, player_id) <= 1
}

fn keeps_its_history(before: Game?, after: Game?) -> Bool {
  was = before else return true
  now = after else return false
  was.stage is :challenged | :playing
    and now.season == was.season
    and now.players == was.players
    and now.leg.starts == was.leg.starts
    and now.leg.first == was.leg.first
}

pub fn never_goes_back(before: Game?, after: Game?) -> Bool {
  was = before else return true
  after is some(now) and now.revision >= was.revision
}

fn turns_are_fair(was: Game, now: Game, tx: Tx) -> Bool {
  if now.leg.turns == was.leg.turns { return true }
  was.stage is :playing
    and now.stage is :playing
    and now.revision > was.revision
    and (adds_own_turn(was, now, tx) or takes_back_latest(was, now, tx))
}

fn adds_own_turn(was: Game, now: Game, tx: Tx) -> Bool {
  added = now.leg.turns.last() else return false
  now.leg.turns[..now.leg.turns.size - 1] == was.leg.turns
    and was.leg.winner() is none
    and added.side == was.leg.thrower()
    and is_scored_fairly(was, added)
    and is_by(was, added.side, tx)
}

fn is_scored_fairly(was: Game, turn: Turn) -> Bool {
  after = was.leg.left(turn.side) - turn.total
  if not was.leg.needs_double.get(turn.side) {
    return turn.double is none and turn.is_bust == (after < 0)
  }

  if turn.double is none { turn.is_bust == (after < 2) } else { after == 0 and not turn.is_bust }
}

fn has_current_finish(after: State, game: Game) -> Bool {
  finish = after.seasons.get(game.season)?.limits.finish else return false
  game.leg.needs_double.home == finish.needs_double(game.leg.starts.home)
    and game.leg.needs_double.away == finish.needs_double(game.leg.starts.away)
}

fn finishes_fairly(game: Game) -> Bool {
  side_finishes_fairly(game, :home) and side_finishes_fairly(game, :away)
}

fn side_finishes_fairly(game: Game, side: Side) -> Bool {
  if not game.leg.needs_double.get(side) or game.leg.left(side) > 1 { return true }
  last = game.leg.turns.last() else return false
  game.leg.left(side) == 0
    and last.side == side
    and not last.is_bust
    and last.double is some(double)
    and double.can_end(last.total)
}

fn takes_back_latest(was: Game, now: Game, tx: Tx) -> Bool {
  latest = was.leg.turns.last() else return false
  now.leg.turns == was.leg.turns[..was.leg.turns.size - 1]
    and (is_by(was, latest.side, tx) or is_by_landlord(tx))
}

fn keeps_final_turns(was: Game, now: Game) -> Bool {
  count = final_turn_count(was)
  final_turn_count(now) >= count and now.leg.turns[..count] == was.leg.turns[..count]
}

// After a take-back, even the last turn has been followed, by the one that has gone.
fn final_turn_count(game: Game) -> Int {
  match game.stage {
    :challenged => 0
    :playing if game.taken_back is none => max(game.leg.turns.size - 1, 0)
    else => game.leg.turns.size
  }
}

// A rule sees one change, so this proves that no run of them can reach past the latest turn.
// `history` is a game that's being played, and then that game after each change.
pub proof fn only_the_latest_turn_can_ever_go(history: [Game]) {
  require history.size > 0 and history[0].stage is :playing
  require every i in 1..history.size { keeps_final_turns(history[i - 1], history[i]) }

  spec thrown = history[0].leg.turns
  spec last = history[history.size - 1]
  claim final_turn_count(last) >= thrown.size - 1
  claim every i in 0..thrown.size - 1 { last.leg.turns.get(i) == thrown[i] }

  if history.size > 1 {
    only_the_latest_turn_can_ever_go(history[..history.size - 1])
  }
}

fn stage_is_fair(was: Game, now: Game, tx: Tx) -> Bool {
  if now.wants_to_stop is some(side) and was.wants_to_stop != side and not is_by(was, side, tx) {
    return false
  }

  if now.stage == was.stage { return true }
  match now.stage {
    :challenged => false
    :playing => is_by(was, :away, tx)
    :confirmed(confirmation) => confirmation.by == tx.user_id and may_confirm(was, tx)
    :called_off(by) => by == tx.user_id and may_call_off(was, tx)
  }
}

fn may_confirm(game: Game, tx: Tx) -> Bool {
  winner = game.leg.winner() else return false
  is_by(game, winner.other(), tx) or is_by_landlord(tx)
}

fn may_call_off(game: Game, tx: Tx) -> Bool {
  if is_by_landlord(tx) { return true }
  if game.stage is :challenged { return is_by(game, :home, tx) or is_by(game, :away, tx) }
  game.wants_to_stop is some(side) and is_by(game, side.other(), tx)
}

// This and the next don't look at the caller's role, so none is let off.
fn keeps_opponents_turns(was: Game, now: Game, tx: Tx) -> Bool {
  if now.leg.turns.size >= was.leg.turns.size { return true }
  was.leg.turns[now.leg.turns.size..].all(turn => not is_by(was, turn.side.other(), tx))
}

fn keeps_opponents_win(was: Game, now: Game, tx: Tx) -> Bool {
  (:playing, some(winner), :called_off(_)) =
    (was.stage, was.leg.winner(), now.stage) else return true
  not is_by(was, winner.other(), tx) or was.wants_to_stop == winner
}

// Otherwise a player could keep their opponent's request in hand, and use it once they'd lost.
fn drops_old_request(was: Game, now: Game) -> Bool {
  now.wants_to_stop is none or (now.leg.turns == was.leg.turns and now.stage == was.stage)
}

fn is_by(game: Game, side: Side, tx: Tx) -> Bool { game.players.get(side) == tx.user_id }
