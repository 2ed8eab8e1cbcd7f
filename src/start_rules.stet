// What the rules about starts in rules.stet mean.
part of state

// Where a ticked season's starts come from. This reads the row for itself, so that a slip in
// carrying.stet can't pass here.
fn recorded_source(season: Season, number: Int) -> Int { season.carries_from else number - 1 }

fn State.start_for(self, game: Game, side: Side) -> Start? {
  player_id = game.players.get(side)
  if @starts.get((game.season, player_id)) is some(moved) { return moved.start }
  season = try @seasons.get(game.season)
  if season.limits.carries_starts
      and @starts.get((recorded_source(season, game.season), player_id)) is some(carried) {
    return carried.start
  }

  season.limits.opening
}

fn has_current_starts(after: State, game: Game) -> Bool {
  after.start_for(game, :home) == game.leg.starts.home
    and after.start_for(game, :away) == game.leg.starts.away
}

fn starts_wait_for_confirmation(before: State, after: State) -> Bool {
  after.starts.all_changes(before.starts, (key, _, now) => {
    (season, player_id) = key
    moved = now else return false
    game = after.games.get(moved.game_id) else return false
    before.games.get(moved.game_id)?.stage is some(:playing)
      and game.stage is :confirmed(_)
      and game.season == season
      and game.side_of(player_id) is not none
  })
}

// Changing either of these would change the starts of those who have yet to play.
fn first_starts_stay_fixed(before: State, after: State) -> Bool {
  after.seasons.all_changes(before.seasons, (number, was, now) => {
    was is none
      or (was?.limits.opening == now?.limits.opening
        and was?.limits.carries_starts == now?.limits.carries_starts)
      or after.games.count_by(it => it.season, number) == 0
  })
}

// Ticking the box chooses the latest season that has starts, and that stands while it's ticked.
fn sources_are_latest_played(before: State, after: State) -> Bool {
  after.seasons.all_changes(before.seasons, (number, was, now) => {
    season = now else return true
    if not season.limits.carries_starts { return true }
    source = recorded_source(season, number)
    if was is some(earlier) and earlier.limits.carries_starts {
      return source == recorded_source(earlier, number)
    }

    // If no earlier season has starts, the first stands in for the source, and gives none.
    1 <= source < number
      and (source == 1 or after.has_starts(source))
      and not after.has_starts_between(source, number)
  })
}

fn State.has_starts_between(self, earlier: Int, later: Int) -> Bool {
  claim result == any between: Int { earlier < between < later and @was_played(between) }

  for between in earlier + 1..later {
    if @has_starts(between) { return true }
  }

  false
}

// A later season may have carried these over, and reads them from here.
fn ended_seasons_keep_starts(before: State, after: State) -> Bool {
  after.starts.all_changes(before.starts, (key, _, _) => before.seasons.get(key.0)?.ended is none)
}

fn moves_both_starts(before: State, after: State, game: Game) -> Bool {
  moves_start(before, after, game, :home) and moves_start(before, after, game, :away)
}

fn moves_start(before: State, after: State, game: Game, side: Side) -> Bool {
  :confirmed(confirmation) = game.stage else return true
  season = after.seasons.get(game.season) else return false
  start = before.start_for(game, side) else return false
  next = season.limits.next_start(start, has_won: game.leg.winner() == side)
  after.start_for(game, side) == next and confirmation.next_starts.get(side) == next
}

fn new_starts_fit(before: State, after: State) -> Bool {
  after.starts.all_changes(before.starts, (key, _, now) => {
    moved = now else return true
    after.seasons.get(key.0) is some(season) and is_within(season.limits, moved)
  })
}

fn new_limits_fit(before: State, after: State) -> Bool {
  after.seasons.all_changes(before.seasons, (number, was, now) => {
    (some(earlier), some(season)) = (was, now) else return true
    season.limits == earlier.limits
      or after.starts.all().under(number).values().all(moved => is_within(season.limits, moved))
  })
}

fn carried_starts_fit(before: State, after: State) -> Bool {
  after.seasons.all_changes(before.seasons, (number, was, now) => {
    season = now else return true
    if not season.limits.carries_starts or was?.limits == season.limits { return true }
    not after.carries_a_start_outside(number, recorded_source(season, number), season.limits)
  })
}

fn State.carries_a_start_outside(self, number: Int, source: Int, limits: Limits) -> Bool {
  claim result == any id: Text {
    @saved_start(number, id) is none
      and @saved_start(source, id) is some(start)
      and not limits.shortest <= start <= limits.longest
  }

  @starts.all().under(source).to_list().any(((key, carried)) => {
    not @starts.has((number, key.1)) and not is_within(limits, carried)
  })
}

fn is_within(limits: Limits, moved: MovedStart) -> Bool {
  limits.shortest <= moved.start <= limits.longest
}
