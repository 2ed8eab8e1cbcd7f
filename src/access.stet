// Who may see and do what. State's tables are private, so queries and mutations get their rows from
// these functions, and don't test the caller themselves. Starts come from starts.stet and
// carrying.stet, which ask for a Viewer too.
part of state

// A caller who has been let in. Only this module can make one, so a query can't skip the check.
pub check Viewer { pub readonly id: Text, pub readonly is_landlord: Bool }

pub fn as_regular(user: User) -> Viewer {
  claim succeeds == (user.role >= Role.regular.rank())

  if user.role < Role.regular.rank() {
    fail calls.forbidden("You've joined. Now ask the landlord to let you in.").with_code("waiting")
  }

  Viewer { id: user.id, is_landlord: user.role >= Role.landlord.rank() }
}

pub fn as_landlord(user: User) -> Viewer {
  claim succeeds == (user.role >= Role.landlord.rank())

  viewer = as_regular(user)
  if not viewer.is_landlord { fail calls.forbidden("Only the landlord can do that.") }
  viewer
}

// ## What's your own
// This is all that a newcomer may see.

pub fn State.own_name(self, user: User) -> UserName { @player_name(user.id) }

pub fn State.own_game_id(self, user: User) -> Text? {
  @games.all_with_key(it => it.open_for_player, user.id).keys().first()
}

// ## Players

pub fn State.name_of(self, _viewer: Viewer, id: Str) -> Text { @player_name(id) }
pub fn State.name_on_account(self, _landlord: Staff, id: Str) -> UserName { @player_name(id) }

pub fn State.player(self, _landlord: Staff, id: Str) -> Player {
  @players.get(id) else fail calls.not_found("There's no such person.")
}

// The ids of those who have yet to use an invitation that this person sent.
pub fn State.invited_by(self, _landlord: Staff, sender_id: Str) -> List<Text> {
  @invitations.all()
    .to_list()
    .filter(((_, sent)) => sent.sender_id == sender_id)
    .map(((id, _)) => id)
}

// A player's row only goes if their invitation is withdrawn.
fn State.player_name(self, id: Str) -> UserName { @players.get(id)?.name else "Someone who left" }

fn State.is_regular(self, _viewer: Viewer, id: Str) -> Bool { @players.get(id)?.is_regular == true }

pub fn State.regulars(self, _viewer: Viewer) -> List<(Text, Player)> {
  claim every (id, player) in result { @is_on_board(id) and @goes_by(id, player.name) }
  claim every id: Text {
    if @is_on_board(id) {
      any row in result { row.0 == id }
    }
  }

  @players.all().to_list().filter(((_, player)) => player.is_regular)
}

// ## Seasons

pub fn State.season(self, _viewer: Viewer, number: Int) -> Season {
  @seasons.get(number) else fail calls.not_found("There's no such season.")
}

// This is also the number of the latest one.
pub fn State.season_count(self, _viewer: Viewer) -> Int { @seasons.size() }

pub fn State.running_season(self, _viewer: Viewer) -> Int? {
  if @is_running(@seasons.size()) { @seasons.size() } else { none }
}

fn State.is_running(self, number: Int) -> Bool {
  @seasons.get(number) is some(season) and season.ended is none
}

// ## Games

pub fn State.game(self, _viewer: Viewer, id: Str) -> Game {
  @games.get(id) else fail calls.not_found("There's no such game.")
}

pub fn Viewer.refusal(self, game: Game, action: Action) -> Str? {
  referee.refusal(game, Asker { side: game.side_of(@id), is_landlord: @is_landlord }, action)
}

// Returns the game if it's still as the viewer saw it, and they may do this to it.
pub fn State.game_for(self, viewer: Viewer, seen: Seen<Stamp>, action: Action) -> Game {
  claim if succeeds { @games.row(seen.value.id)?.revision == seen.value.revision }

  id = seen.value.id
  game = @game(viewer, id)

  // For a game that's over, the referee's reason is the more useful one.
  if game.is_open() {
    seen.check_unchanged(Stamp { id, revision: game.revision }, message: moved_on)
  }

  if viewer.refusal(game, action) is some(reason) { fail calls.forbidden(reason) }
  game
}

const moved_on =
  "The game had moved on before that arrived, so it changed nothing. Check the score."

pub fn State.is_in_game(self, _viewer: Viewer, player_id: Str) -> Bool {
  claim result == @is_busy(player_id)

  @games.count_by(it => it.open_for_player, player_id) > 0
}

// Returns why the viewer may not challenge this person now, or none if they may.
pub fn State.challenge_refusal(self, viewer: Viewer, opponent_id: Str) -> Text? {
  if @running_season(viewer) is none {
    return "No season is running. Ask the landlord to open one."
  }

  if opponent_id == viewer.id { return "You can't play against yourself." }
  if not @is_regular(viewer, viewer.id) or not @is_regular(viewer, opponent_id) {
    return "Only regulars can play."
  }

  if @is_in_game(viewer, viewer.id) {
    return "You're already in a game. That has to be confirmed or called off first."
  }

  if @is_in_game(viewer, opponent_id) {
    return "{@name_of(viewer, opponent_id)} is already in a game."
  }

  none
}

pub fn State.open_games(self, _viewer: Viewer, season: Int) -> List<(Text, Game)> {
  claim every (id, game) in result {
    @saved_game(id) == game and game.season == season and is_unsettled(game)
  }

  claim every id: Text {
    if @saved_game(id) is some(game) and game.season == season and is_unsettled(game) {
      any row in result { row.0 == id }
    }
  }

  @games.all_with_key(it => it.open_in_season, season).to_list()
}

// These are in the order that they began. Nobody is in two at once, so each player's are also in
// the order that they were confirmed.
pub fn State.confirmed_games(self, _viewer: Viewer, season: Int) -> List<(Text, Game)> {
  claim every (id, game) in result {
    @saved_game(id) == game and game.season == season and game.stage is :confirmed(_)
  }

  claim every id: Text {
    if @saved_game(id) is some(game) and game.season == season and game.stage is :confirmed(_) {
      any row in result { row.0 == id }
    }
  }

  var found = @games.all_with_key(it => it.season, season).to_list()
  found.retain(((_, game)) => game.stage is :confirmed(_))
  found
}

// This counts challenges too, even those that were declined.
pub fn State.has_games(self, _viewer: Viewer, season: Int) -> Bool {
  claim result == @has_begun(season)

  @games.count_by(it => it.season, season) > 0
}

pub fn State.has_open_games(self, _viewer: Viewer, season: Int) -> Bool {
  claim result == @has_unsettled_game(season)

  @games.count_by(it => it.open_in_season, season) > 0
}
