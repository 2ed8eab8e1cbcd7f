// The rules that every change has to follow, whichever mutation makes it. A change that breaks one
// saves nothing, and for each `proved require`, `stet prove` shows that no mutation can.
part of state

pub State is saved_state.Stored {
  keeps_members = true
  keeps_jobs = true
  staff_role = Role.landlord.rank()

  fn rules(before: State, after: State, edit tx: Tx) {
    // A new table won't compile until it's listed here, as a reminder to give it rules.
    State { players: _, invitations: _, seasons: _, games: _, starts: _ } = after

    check_people(before, after, edit tx)
    check_seasons(before, after, edit tx)
    check_games(before, after, edit tx)
    check_turns(before, after, edit tx)
    check_finishing(before, after, edit tx)
    check_starts(before, after, edit tx)

    // Only an open game moves a start, so this is proved from `invariants`, which shows that no
    // ended season has one. It has to stay in this function: without a `proved require` of its own,
    // `rules` wouldn't pass those in the `check_` functions on to each mutation.
    keeps_ended_starts = ended_seasons_keep_starts(before, after)
    tx.guard_rule("a season that has ended keeps its starts", keeps_ended_starts)

    // This leaves out the tests that break a rule on purpose, as `keeps_rule` does by itself. No
    // mutation can skip a proof, since package.stet forbids that.
    if not tx.skips_proof {
      proved require if before.has_no_game_left_open() { keeps_ended_starts }
    }
  }

  // A release also tests these on the rows that it starts with.
  fn invariants(before: State, after: State, edit checks: saved_state.Checks) {
    kept_limits = checks.keeps_rule(
      "every start is within its season's limits",
      new_starts_fit(before, after)
        and new_limits_fit(before, after)
        and carried_starts_fit(before, after),
    )
    proved require kept_limits

    // An ended season could have an open game in two ways: the season ends during the game, or the
    // game opens after the season. These two rules stop one each, so no game is ever left open.
    // The proof that an ended season keeps its starts relies on that.
    kept_ending = checks.keeps_rule(
      "a season doesn't end while a game is open",
      ends_with_no_open_game(before, after),
    )
    proved require kept_ending

    checks.guard_rule(
      "no game is open in a season that has ended",
      opens_no_late_game(before, after),
    )
    proved require if before.has_no_game_left_open() and checks.have_passed() {
      after.has_no_game_left_open()
    }
  }
}

// ## People
// people_rules.stet says what these mean.

fn check_people(before: State, after: State, edit tx: Tx) {
  kept_players = tx.keeps_rule(
    "only the landlord lets people in, or changes someone else's name",
    is_by_landlord(tx) or changes_only_own_name(before, after, tx),
  )
  proved require kept_players

  kept_names = tx.keeps_rule(
    "nobody takes a name that reads the same as someone else's",
    new_names_are_free(before, after),
  )
  proved require kept_names

  // This reads the accounts themselves, so it's checked but not proved.
  tx.guard_rule(
    "an unused invitation is from a landlord who isn't barred",
    after.invitations.all().values().all(sent => is_serving_landlord(tx, sent.sender_id)),
  )
}

// ## Seasons
// season_rules.stet says what these mean.

fn check_seasons(before: State, after: State, edit tx: Tx) {
  kept_landlord = tx.keeps_rule(
    "only the landlord opens, changes or ends a season",
    after.seasons.all_changes(before.seasons, (_, _, _) => is_by_landlord(tx)),
  )
  proved require kept_landlord

  kept_seasons = tx.keeps_rule(
    "one season runs at a time, and one that has ended never changes",
    seasons_run_in_turn(before, after),
  )
  proved require kept_seasons
}

// ## Games
// game_rules.stet says what these mean, and those on turns and finishing.

fn check_games(before: State, after: State, edit tx: Tx) {
  kept_challenges = tx.keeps_rule(
    "a game begins as one regular's challenge to another, if neither is in a game",
    all_new_games(before, after, game => is_fair_challenge(after, game, tx)),
  )
  proved require kept_challenges

  kept_history = tx.keeps_rule(
    "a game keeps its players and starts, and once it's over it never changes",
    after.games.all_changes(before.games, (_, was, now) => keeps_its_history(was, now)),
  )
  proved require kept_history

  kept_revisions = tx.keeps_rule(
    "a game never goes back to an earlier revision, so a call that's out of date stays so",
    after.games.all_changes(before.games, (_, was, now) => never_goes_back(was, now)),
  )
  proved require kept_revisions

  kept_stages = tx.keeps_rule(
    "only those who may accept, confirm or call off a game do so",
    all_edited_games(before, after, (was, now) => stage_is_fair(was, now, tx)),
  )
  proved require kept_stages

  kept_wins = tx.keeps_rule(
    "nobody who has lost a game calls it off, unless the winner has asked to",
    all_edited_games(before, after, (was, now) => keeps_opponents_win(was, now, tx)),
  )
  proved require kept_wins

  kept_requests = tx.keeps_rule(
    "a request to stop lapses once the game moves on",
    all_edited_games(before, after, (was, now) => drops_old_request(was, now)),
  )
  proved require kept_requests
}

// ## Turns

fn check_turns(before: State, after: State, edit tx: Tx) {
  kept_turns = tx.keeps_rule(
    "players enter their own turns in order, and only the latest is taken back",
    all_edited_games(before, after, (was, now) => turns_are_fair(was, now, tx)),
  )
  proved require kept_turns

  kept_final = tx.keeps_rule(
    "once a turn has been followed by another, it's final",
    all_edited_games(before, after, (was, now) => keeps_final_turns(was, now)),
  )
  proved require kept_final

  kept_opponents = tx.keeps_rule(
    "nobody takes back their opponent's turn",
    all_edited_games(before, after, (was, now) => keeps_opponents_turns(was, now, tx)),
  )
  proved require kept_opponents
}

// ## Finishing

fn check_finishing(before: State, after: State, edit tx: Tx) {
  kept_finish = tx.keeps_rule(
    "who needs a double is settled at the challenge, and never changes",
    all_new_games(before, after, game => has_current_finish(after, game))
      and all_edited_games(
        before,
        after,
        (was, now) => now.leg.needs_double == was.leg.needs_double,
      ),
  )
  proved require kept_finish

  // This holds of every new game, and no change undoes it.
  kept_doubles = tx.keeps_rule(
    "whoever needs a double is never left on 1, and wins only on the double that's recorded",
    all_new_games(before, after, game => finishes_fairly(game))
      and all_edited_games(
        before,
        after,
        (was, now) => finishes_fairly(now) or not finishes_fairly(was),
      ),
  )
  proved require kept_doubles
}

// ## Starts
// start_rules.stet says what these mean.

fn check_starts(before: State, after: State, edit tx: Tx) {
  kept_current = tx.keeps_rule(
    "a game begins from each player's current start",
    all_new_games(before, after, game => has_current_starts(after, game)),
  )
  proved require kept_current

  kept_starts = tx.keeps_rule(
    "a start changes only when that player's game is confirmed",
    starts_wait_for_confirmation(before, after) and first_starts_stay_fixed(before, after),
  )
  proved require kept_starts

  kept_sources = tx.keeps_rule(
    "starts are carried over from the latest season that has a confirmed game",
    sources_are_latest_played(before, after),
  )
  proved require kept_sources

  kept_steps = tx.keeps_rule(
    "confirming a game raises the winner's start and lowers the loser's",
    all_edited_games(before, after, (_, game) => moves_both_starts(before, after, game)),
  )
  proved require kept_steps
}
