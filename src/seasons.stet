// How the landlord opens a season, changes its limits and ends it.
import calls { Edit }
import server/backend { Now, User }
import ./handicap { Limits }
import ./state { as_landlord, Season, SeasonName, State, Viewer }

pub data Terms { name: SeasonName, limits: Limits }

// The running season's number and terms, or else a suggestion for the next one's.
pub data Plan { running: Int? = none, terms: Terms, has_games: Bool = false }

fn Terms.new(season: Season) -> Terms { Terms { name: season.name, limits: season.limits } }

export query plan(user: User, db: State) -> Plan {
  viewer = as_landlord(user)
  if db.running_season(viewer) is some(number) {
    terms = Terms(db.season(viewer, number))
    return Plan { running: number, terms, has_games: db.has_games(viewer, number) }
  }

  count = db.season_count(viewer)
  limits = if count == 0 { handicap.usual_limits } else { db.season(viewer, count).limits }
  Plan { terms: Terms { name: "Season {count + 1}", limits } }
}

export mutation open(user: User, now: Now, edit db: State, terms: Terms) {
  viewer = as_landlord(user)
  if db.running_season(viewer) is not none {
    fail calls.invalid("A season is already running. End that one first.")
  }

  season = Season { name: terms.name, limits: terms.limits, opened: now }
  db.add_season(season)
}

export mutation change(user: User, edit db: State, number: Int, typed: Edit<Terms>) -> Terms {
  viewer = as_landlord(user)
  season = unfinished_season(db, viewer, number)
  terms = typed.over(Terms(season))
  if terms.limits.opening != season.limits.opening and db.has_games(viewer, number) {
    fail calls.invalid("The opening start can't change once the season's first challenge is made.")
  }

  if not db.starts_would_fit(viewer, number, terms.limits) {
    fail calls.invalid("Someone's start is already outside those limits. Only a game can move it.")
  }

  db.put_season(number, Season { ..season, name: terms.name, limits: terms.limits })
  terms
}

export mutation end(user: User, now: Now, edit db: State, number: Int) {
  viewer = as_landlord(user)
  season = unfinished_season(db, viewer, number)
  if db.has_open_games(viewer, number) {
    fail calls.invalid("A game is still open. Confirm it or call it off first.")
  }

  db.put_season(number, Season { ..season, ended: now })
}

fn unfinished_season(db: State, viewer: Viewer, number: Int) -> Season {
  season = db.season(viewer, number)
  if season.ended is not none { fail calls.invalid("{season.name} has already ended.") }
  season
}
