// Works out everyone's start from the saved rows, and refuses limits that don't suit those starts.
// handicap.stet has the sums, and carrying.stet says where carried starts come from.
part of state

pub fn State.start(self, viewer: Viewer, season: Int, player_id: Str) -> Start {
  first = @first_start(viewer, season, player_id)
  @starts.get((season, player_id))?.start else first
}

// The start that a player begins a season on.
pub fn State.first_start(self, viewer: Viewer, season: Int, player_id: Str) -> Start {
  saved = @season(viewer, season)
  source = saved.source(season) else return saved.limits.opening
  @starts.get((source, player_id))?.start else saved.limits.opening
}

// The start of everyone who has played a confirmed game, by their id.
pub fn State.moved_starts(self, _viewer: Viewer, season: Int) -> Map<Text, Start> {
  claim every id: Text { result.get(id) == @saved_start(season, id) }

  Map.of(@starts.all().under(season).to_list(), ((key, moved)) => (key.1, moved.start))
}

// What the players' starts would become if this open game were confirmed now.
pub fn State.next_starts(self, viewer: Viewer, game: Game, winner: Side) -> Pair<Start> {
  limits = @season(viewer, game.season).limits
  Pair {
    home: limits.next_start(@start(viewer, game.season, game.players.home), winner is :home),
    away: limits.next_start(@start(viewer, game.season, game.players.away), winner is :away),
  }
}

// This is the only code that writes a start.
pub fn State.confirm_game(edit self, viewer: Viewer, id: Str, winner: Side, edit tx: Tx) {
  var game = @game(viewer, id)
  next_starts = @next_starts(viewer, game, winner)
  @starts.put((game.season, game.players.home), MovedStart { start: next_starts.home, game_id: id })
  @starts.put((game.season, game.players.away), MovedStart { start: next_starts.away, game_id: id })
  game.move_to(:confirmed(Confirmation { by: viewer.id, at: tx.now, next_starts, id: tx.new_id() }))
  @games.put(id, game)
}

// Refuses new limits that would move someone's start, or leave one that a game has moved outside.
pub fn State.check_no_start_moves(self, viewer: Viewer, number: Int, limits: Limits) {
  was = @season(viewer, number).limits
  if limits.opening != was.opening and @has_games(viewer, number) {
    fail calls.invalid("The opening start can't change once the season's first challenge is made.")
  }

  if limits.carries_starts != was.carries_starts and @has_games(viewer, number) {
    fail calls.invalid(
      "Whether starts are carried over can't change once the season's first challenge is made."
    )
  }

  if not @moved_starts_would_fit(number, limits) {
    fail calls.invalid("Someone's start is already outside those limits. Only a game can move it.")
  }
}

fn State.moved_starts_would_fit(self, season: Int, limits: Limits) -> Bool {
  claim result == every id: Text {
    if @saved_start(season, id) is some(start) { limits.shortest <= start <= limits.longest }
  }

  prove every key: (Int, Text) { @starts.row(key)?.start == @saved_start(key.0, key.1) }
  @starts.all().under(season).values().all(moved => limits.allow(moved.start))
}
