// Works out everyone's start from the saved rows, and refuses limits that don't suit those starts.
// handicap.stet has the sums, which need no rows.
part of state

pub fn State.start(self, viewer: Viewer, season: Int, player_id: Str) -> Start {
  first = @first_start(viewer, season, player_id)
  @starts.get((season, player_id))?.start else first
}

// The start that a player begins a season on.
pub fn State.first_start(self, viewer: Viewer, season: Int, player_id: Str) -> Start {
  saved = @season(viewer, season)
  if not saved.limits.carries_starts { return saved.limits.opening }
  @starts.get((saved.source(season), player_id))?.start else saved.limits.opening
}

// The season that this one carries starts from, or would if its box were ticked now. If no earlier
// season has a confirmed game, it's one with no starts to give.
pub fn State.source_for(self, _viewer: Viewer, season: Int) -> Int {
  claim if @saved_season(season)?.limits.carries_starts == true {
    @saved_source(season) == result
  } else {
    result < season
      and (season <= 1 or result == 1 or (result > 1 and @was_played(result)))
      and every between: Int { not (result < between < season and @was_played(between)) }
  }

  if @seasons.get(season) is some(saved) and saved.limits.carries_starts {
    return saved.source(season)
  }

  var source = season - 1
  while source > 1 and not @has_starts(source) {
    invariant every between: Int { not (source < between < season and @was_played(between)) }

    source -= 1
  }

  source
}

// That season's name, or none if it has no starts to give.
pub fn State.source_name(self, viewer: Viewer, season: Int) -> Text? {
  source = @source_for(viewer, season)
  if @has_starts(source) { @seasons.get(source)?.name } else { none }
}

fn State.has_starts(self, season: Int) -> Bool {
  claim result == @was_played(season)

  @starts.count_under(season) > 0
}

// The start of everyone who has played a confirmed game, by their id.
pub fn State.moved_starts(self, _viewer: Viewer, season: Int) -> Map<Text, Start> {
  claim every id: Text { result.get(id) == @saved_start(season, id) }

  Map.of(@starts.all().under(season).to_list(), ((key, moved)) => (key.1, moved.start))
}

// What the players' starts would become if this open game were confirmed now.
pub fn State.next_starts(self, viewer: Viewer, game: Game, winner: Side) -> Pair<Start> {
  limits = @season(viewer, game.season).limits
  Pair {
    home: limits.next_start(@start(viewer, game.season, game.players.home), winner is :home),
    away: limits.next_start(@start(viewer, game.season, game.players.away), winner is :away),
  }
}

// This is the only code that writes a start.
pub fn State.confirm_game(edit self, viewer: Viewer, id: Str, winner: Side, edit tx: Tx) {
  var game = @game(viewer, id)
  next_starts = @next_starts(viewer, game, winner)
  @starts.put((game.season, game.players.home), MovedStart { start: next_starts.home, game_id: id })
  @starts.put((game.season, game.players.away), MovedStart { start: next_starts.away, game_id: id })
  game.move_to(:confirmed(Confirmation { by: viewer.id, at: tx.now, next_starts, id: tx.new_id() }))
  @games.put(id, game)
}

// Refuses new limits that would move someone's start, or leave one that a game has moved outside.
pub fn State.check_no_start_moves(self, viewer: Viewer, number: Int, limits: Limits) {
  was = @season(viewer, number).limits
  if limits.opening != was.opening and @has_games(viewer, number) {
    fail calls.invalid("The opening start can't change once the season's first challenge is made.")
  }

  if limits.carries_starts != was.carries_starts and @has_games(viewer, number) {
    fail calls.invalid(
      "Whether starts are carried over can't change once the season's first challenge is made."
    )
  }

  if not @moved_starts_would_fit(number, limits) {
    fail calls.invalid("Someone's start is already outside those limits. Only a game can move it.")
  }
}

fn State.moved_starts_would_fit(self, season: Int, limits: Limits) -> Bool {
  claim result == every id: Text {
    if @saved_start(season, id) is some(start) { limits.shortest <= start <= limits.longest }
  }

  prove every key: (Int, Text) { @starts.row(key)?.start == @saved_start(key.0, key.1) }
  @starts.all().under(season).values().all(moved => limits.allow(moved.start))
}

// A carried start stops counting once a game has moved it.
pub fn State.carried_starts_would_fit(
  self,
  _viewer: Viewer,
  season: Int,
  source: Int,
  limits: Limits,
) -> Bool {
  claim result == every id: Text {
    if @saved_start(season, id) is none and @saved_start(source, id) is some(start) {
      limits.shortest <= start <= limits.longest
    }
  }

  prove every key: (Int, Text) { @starts.row(key)?.start == @saved_start(key.0, key.1) }
  @starts.all()
    .under(source)
    .to_list()
    .all(((key, carried)) => limits.allow(carried.start) or @starts.has((season, key.1)))
}
