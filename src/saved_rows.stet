// The saved rows, as other modules' claims speak of them. None of this is built, so it's no way
// round access.stet. Nor does it call the code that reads rows, whose slips the claims would then
// share.
part of state

pub spec fn State.saved_player(self, id: Text) -> Player? { @players.row(id) }
pub spec fn State.saved_season(self, number: Int) -> Season? { @seasons.row(number) }
pub spec fn State.saved_game(self, id: Text) -> Game? { @games.row(id) }
pub spec fn State.latest_season(self) -> Int { @seasons.size() }

pub spec fn State.is_in_season(self) -> Bool {
  @seasons.row(@latest_season()) is some(season) and season.ended is none
}

// This is none for someone who has no confirmed game that season.
pub spec fn State.saved_start(self, season: Int, player_id: Text) -> Start? {
  @starts.row((season, player_id))?.start
}

pub spec fn State.was_played(self, season: Int) -> Bool {
  any id: Text { @saved_start(season, id) is not none }
}

// Whether `earlier` is the latest season before this one that has a confirmed game.
pub spec fn State.is_latest_played(self, earlier: Int, season: Int) -> Bool {
  1 <= earlier < season
    and @was_played(earlier)
    and every between: Int { not (earlier < between < season and @was_played(between)) }
}

// The season that this one takes its starts from, if its box is ticked.
pub spec fn State.saved_source(self, season: Int) -> Int? {
  if (try @saved_season(season)).carries_from is some(source) { return source }

  // No real season has this number, but a claim covers every Int. The number before the least can't
  // be a row's key, and saying so here spares the prover a long search.
  if season == Int.min_value() { none } else { season - 1 }
}

// What someone ended that source on, if they played in it.
pub spec fn State.start_in_source(self, season: Int, player_id: Text) -> Start? {
  @saved_start(try @saved_source(season), player_id)
}

// What someone begins a season on, if it has these limits.
pub spec fn State.begins_on(self, season: Int, limits: Limits, player_id: Text) -> Start {
  if limits.carries_starts and @start_in_source(season, player_id) is some(ended_on) {
    ended_on
  } else {
    limits.opening
  }
}

pub spec fn State.stands_on(self, season: Int, limits: Limits, player_id: Text) -> Start {
  @saved_start(season, player_id) else @begins_on(season, limits, player_id)
}

pub spec fn State.goes_by(self, player_id: Text, name: Text) -> Bool {
  name == (@players.row(player_id)?.name else "Someone who left")
}

// Whether nobody else has a name that counts as the same.
pub spec fn State.is_free_for(self, player_id: Text, name: Text) -> Bool {
  @players.rows_with(it => it.name, names.key_of(name)).without(player_id).size() == 0
}

pub spec fn State.is_on_board(self, player_id: Text) -> Bool {
  @players.row(player_id) is some(player) and player.is_regular
}

pub spec fn is_unsettled(game: Game) -> Bool { game.stage is :challenged | :playing }

pub spec fn State.is_busy(self, player_id: Text) -> Bool {
  any id: Text {
    @games.row(id) is some(game)
      and is_unsettled(game)
      and (game.players.home == player_id or game.players.away == player_id)
  }
}

pub spec fn State.has_begun(self, season: Int) -> Bool {
  any id: Text { @games.row(id) is some(game) and game.season == season }
}

pub spec fn State.has_unsettled_game(self, season: Int) -> Bool {
  any id: Text {
    @games.row(id) is some(game) and game.season == season and is_unsettled(game)
  }
}

pub spec fn State.keeps_other_games(self, was: State, id: Text) -> Bool {
  every other: Text { other == id or @games.row(other) == was.games.row(other) }
}

pub spec fn State.keeps_all_but_player(self, was: State, id: Text) -> Bool {
  identical(self, State { ..was, players: @players })
    and every other: Text { other == id or @players.row(other) == was.players.row(other) }
}

pub spec fn State.keeps_all_but_season(self, was: State, number: Int) -> Bool {
  identical(self, State { ..was, seasons: @seasons }) and every other: Int {
    other == number or @seasons.row(other) == was.seasons.row(other)
  }
}

pub spec fn is_let_in(user: User) -> Bool { user.role >= Role.regular.rank() }
pub spec fn is_landlord(user: User) -> Bool { user.role >= Role.landlord.rank() }

pub spec fn State.may_challenge(self, user: User, opponent_id: Text) -> Bool {
  is_let_in(user)
    and @is_in_season()
    and opponent_id != user.id
    and @is_on_board(user.id)
    and @is_on_board(opponent_id)
    and not @is_busy(user.id)
    and not @is_busy(opponent_id)
}

// The referee's claims say just when this is true.
pub spec fn may(user: User, game: Game, action: Action) -> Bool {
  asker = Asker { side: game.side_of(user.id), is_landlord: is_landlord(user) }
  is_let_in(user) and referee.refusal(game, asker, action) is none
}

// Whether the game is still as the user saw it, and they may do this to it.
pub spec fn State.is_fair_call(self, user: User, stamp: Stamp, action: Action) -> Bool {
  @games.row(stamp.id) is some(game) and game.revision == stamp.revision and may(user, game, action)
}
