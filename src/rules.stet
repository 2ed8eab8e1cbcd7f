// The rules that every change has to follow, whichever mutation makes it. A change that breaks one
// saves nothing, and for each `proved require`, `stet prove` shows that no mutation can.
part of state

pub State is saved_state.Stored {
  keeps_members = true
  keeps_jobs = true
  staff_role = Role.landlord.rank()

  fn rules(before: State, after: State, edit tx: Tx) {
    // A new table won't compile until it's listed here, as a reminder to give it rules.
    State { players: _, invitations: _, seasons: _, games: _, starts: _ } = after

    kept_players = tx.keeps_rule(
      "only the landlord lets people in, or changes someone else's name",
      is_by_landlord(tx) or changes_only_own_name(before, after, tx),
    )
    proved require kept_players

    kept_names = tx.keeps_rule(
      "nobody takes a name that reads the same as someone else's",
      new_names_are_free(before, after),
    )
    proved require kept_names

    // This reads the accounts themselves, so it's checked but not proved.
    tx.guard_rule(
      "an unused invitation is from a landlord who isn't barred",
      after.invitations.all().values().all(sent => is_serving_landlord(tx, sent.sender_id)),
    )

    kept_landlord = tx.keeps_rule(
      "only the landlord opens, changes or ends a season",
      after.seasons.all_changes(before.seasons, (_, _, _) => is_by_landlord(tx)),
    )
    proved require kept_landlord

    kept_seasons = tx.keeps_rule(
      "one season runs at a time, and one that has ended never changes",
      seasons_run_in_turn(before, after),
    )
    proved require kept_seasons

    kept_challenges = tx.keeps_rule(
      "a game begins as one regular's challenge to another, if neither is in a game",
      all_new_games(before, after, game => is_fair_challenge(after, game, tx)),
    )
    proved require kept_challenges

    kept_history = tx.keeps_rule(
      "a game keeps its players and starts, and once it's over it never changes",
      after.games.all_changes(before.games, (_, was, now) => keeps_its_history(was, now)),
    )
    proved require kept_history

    kept_turns = tx.keeps_rule(
      "players enter their own turns in order, and only the latest is taken back",
      all_edited_games(before, after, (was, now) => turns_are_fair(was, now, tx)),
    )
    proved require kept_turns

    kept_final = tx.keeps_rule(
      "once a turn has been followed by another, it's final",
      all_edited_games(before, after, (was, now) => keeps_final_turns(was, now)),
    )
    proved require kept_final

    kept_revisions = tx.keeps_rule(
      "a game never goes back to an earlier revision, so a call that's out of date stays so",
      after.games.all_changes(before.games, (_, was, now) => never_goes_back(was, now)),
    )
    proved require kept_revisions

    kept_stages = tx.keeps_rule(
      "only those who may accept, confirm or call off a game do so",
      all_edited_games(before, after, (was, now) => stage_is_fair(was, now, tx)),
    )
    proved require kept_stages

    kept_opponents = tx.keeps_rule(
      "nobody takes back their opponent's turn",
      all_edited_games(before, after, (was, now) => keeps_opponents_turns(was, now, tx)),
    )
    proved require kept_opponents

    kept_wins = tx.keeps_rule(
      "nobody who has lost a game calls it off, unless the winner has asked to",
      all_edited_games(before, after, (was, now) => keeps_opponents_win(was, now, tx)),
    )
    proved require kept_wins

    kept_requests = tx.keeps_rule(
      "a request to stop lapses once the game moves on",
      all_edited_games(before, after, (was, now) => drops_old_request(was, now)),
    )
    proved require kept_requests

    kept_current = tx.keeps_rule(
      "a game begins from each player's current start",
      all_new_games(before, after, game => has_current_starts(after, game)),
    )
    proved require kept_current

    kept_finish = tx.keeps_rule(
      "who needs a double is settled at the challenge, and never changes",
      all_new_games(before, after, game => has_current_finish(after, game))
        and all_edited_games(
          before,
          after,
          (was, now) => now.leg.needs_double == was.leg.needs_double,
        ),
    )
    proved require kept_finish

    // This holds of every new game, and no change undoes it.
    kept_doubles = tx.keeps_rule(
      "whoever needs a double is never left on 1, and wins only on the double that's recorded",
      all_new_games(before, after, game => finishes_fairly(game))
        and all_edited_games(
          before,
          after,
          (was, now) => finishes_fairly(now) or not finishes_fairly(was),
        ),
    )
    proved require kept_doubles

    kept_starts = tx.keeps_rule(
      "a start changes only when that player's game is confirmed",
      starts_wait_for_confirmation(before, after) and first_starts_stay_fixed(before, after),
    )
    proved require kept_starts

    kept_sources = tx.keeps_rule(
      "starts are carried over from the latest season that has a confirmed game",
      sources_are_latest_played(before, after),
    )
    proved require kept_sources

    kept_steps = tx.keeps_rule(
      "confirming a game raises the winner's start and lowers the loser's",
      all_edited_games(before, after, (_, game) => moves_both_starts(before, after, game)),
    )
    proved require kept_steps

    keeps_ended_starts = ended_seasons_keep_starts(before, after)
    tx.guard_rule("a season that has ended keeps its starts", keeps_ended_starts)
    if not tx.skips_proof {
      proved require if before.has_no_game_left_open() { keeps_ended_starts }
    }
  }

  // A release also tests these on the rows that it starts with.
  fn invariants(before: State, after: State, edit checks: saved_state.Checks) {
    kept_limits = checks.keeps_rule(
      "every start is within its season's limits",
      new_starts_fit(before, after)
        and new_limits_fit(before, after)
        and carried_starts_fit(before, after),
    )
    proved require kept_limits

    kept_ending = checks.keeps_rule(
      "a season doesn't end while a game is open",
      after.seasons.all_changes(before.seasons, (number, _, now) => {
        now?.ended is none or after.games.count_by(it => it.open_in_season, number) == 0
      }),
    )
    proved require kept_ending

    // This and the last keep true what the proof about an ended season's starts rests on.
    opens_no_late_game = after.games.all_changes(before.games, (_, _, now) => {
      game = now else return true
      not game.is_open() or after.seasons.get(game.season)?.ended is none
    })

    checks.guard_rule("no game is open in a season that has ended", opens_no_late_game)
    proved require if before.has_no_game_left_open() and checks.have_passed() {
      after.has_no_game_left_open()
    }
  }
}

fn is_by_landlord(tx: Tx) -> Bool { tx.role >= Role.landlord.rank() }

fn is_serving_landlord(tx: Tx, id: Str) -> Bool {
  tx.members.get(id) is some(member) and member.role >= Role.landlord.rank() and not member.disabled
}

fn changes_only_own_name(before: State, after: State, tx: Tx) -> Bool {
  after.players.all_changes(before.players, (id, was, now) => {
    id == tx.user_id and now?.is_regular == (was?.is_regular else false)
  })
}

fn new_names_are_free(before: State, after: State) -> Bool {
  after.players.all_new_values(
    before.players,
    player => player.name,
    name => {
      after.players.count_by(it => it.name, names.key_of(name)) <= 1
    },
  )
}

fn seasons_run_in_turn(before: State, after: State) -> Bool {
  after.seasons.all_changes(before.seasons, (number, was, now) => {
    if was is some(season) { return season.ended is none and now is not none }
    number == before.seasons.size() + 1 and not before.is_running(number - 1)
  })
}
