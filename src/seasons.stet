// How the landlord opens a season, changes its limits and ends it.
import calls { Edit }
import server/backend { Now, User }
import ./handicap { Limits }
import ./state { as_landlord, is_landlord, Season, SeasonName, State, Viewer }

pub data Terms { name: SeasonName, limits: Limits }

// The running season's number and terms, or else a suggestion for the next one's.
// `source_name` is the season that the box carries starts from, if there are any to carry.
pub data Plan {
  running: Int? = none,
  terms: Terms,
  has_games: Bool = false,
  is_first: Bool,
  source_name: Text?,
}

fn Terms.new(season: Season) -> Terms { Terms { name: season.name, limits: season.limits } }

export query plan(user: User, db: State) -> Plan {
  viewer = as_landlord(user)
  if db.running_season(viewer) is some(number) {
    terms = Terms(db.season(viewer, number))
    return Plan {
      running: number,
      terms,
      has_games: db.has_games(viewer, number),
      is_first: number == 1,
      source_name: db.source_name_if_ticked(viewer, number),
    }
  }

  count = db.season_count(viewer)
  limits = if count == 0 { handicap.usual_limits } else { db.season(viewer, count).limits }
  Plan {
    terms: Terms { name: "Season {count + 1}", limits },
    is_first: count == 0,
    source_name: db.source_name_if_ticked(viewer, count + 1),
  }
}

export mutation open(user: User, now: Now, edit db: State, terms: Terms) {
  spec number = (old db).latest_season() + 1
  claim succeeds
    == (is_landlord(user)
      and not (old db).is_in_season()
      and can_begin(old db, number, terms.limits))
  claim db.keeps_all_but_season(old db, number)
  claim if succeeds {
    db.is_in_season()
      and db.saved_season(db.latest_season()) is some(saved)
      and has_terms(saved, terms)
  }

  claim if succeeds and terms.limits.carries_starts { loses_no_handicap(db, number, terms.limits) }

  viewer = as_landlord(user)
  if db.running_season(viewer) is not none {
    fail calls.invalid("A season is already running. End that one first.")
  }

  carries_from = db.choose_source(viewer, db.season_count(viewer) + 1, terms.limits)
  season = Season { name: terms.name, limits: terms.limits, opened: now, carries_from }
  db.add_season(season)
}

export mutation change(user: User, edit db: State, number: Int, typed: Edit<Terms>) -> Terms {
  // `over` refuses an edit that began from terms which have since changed.
  claim if (old db).saved_season(number) is some(was)
      and typed.over(Terms { name: was.name, limits: was.limits }) returns asked {
    succeeds
        == (is_landlord(user)
          and was.ended is none
          and moves_no_start(old db, number, was, asked.limits)
          and can_begin(old db, number, asked.limits))
      and (fails
        or (db.saved_season(number) is some(saved)
          and saved.ended is none
          and has_terms(saved, asked)))
  }

  claim if succeeds {
    (old db).saved_season(number) is some(was)
      and typed.over(Terms { name: was.name, limits: was.limits }) returns _
  }

  claim db.keeps_all_but_season(old db, number)
  claim if succeeds
      and result.limits.carries_starts
      and (old db).saved_season(number)?.limits.carries_starts == false {
    loses_no_handicap(db, number, result.limits)
  }

  // Nobody is left outside the limits, and once play has begun nobody's start is moved.
  claim if succeeds and (old db).saved_season(number) is some(was) {
    every id: Text {
      result.limits.shortest <= db.stands_on(number, result.limits, id) <= result.limits.longest
    }
      and (not db.has_begun(number) or every id: Text {
        db.stands_on(number, result.limits, id) == (old db).stands_on(number, was.limits, id)
      })
  }

  viewer = as_landlord(user)
  season = unfinished_season(db, viewer, number)
  terms = typed.over(Terms(season))
  db.check_no_start_moves(viewer, number, terms.limits)
  carries_from = db.choose_source(viewer, number, terms.limits)
  db.put_season(number, Season { ..season, name: terms.name, limits: terms.limits, carries_from })
  terms
}

export mutation end(user: User, now: Now, edit db: State, number: Int) {
  spec is_running = (old db).saved_season(number) is some(was) and was.ended is none
  claim succeeds == (is_landlord(user) and is_running and not (old db).has_unsettled_game(number))
  claim if succeeds {
    (old db).saved_season(number) is some(was)
      and db.saved_season(number) is some(saved)
      and saved.ended is not none
      and has_terms(saved, Terms { name: was.name, limits: was.limits })
  }

  viewer = as_landlord(user)
  season = unfinished_season(db, viewer, number)
  if db.has_open_games(viewer, number) {
    fail calls.invalid("A game is still open. Confirm it or call it off first.")
  }

  db.put_season(number, Season { ..season, ended: now })
}

fn unfinished_season(db: State, viewer: Viewer, number: Int) -> Season {
  season = db.season(viewer, number)
  if season.ended is not none { fail calls.invalid("{season.name} has already ended.") }
  season
}

spec fn has_terms(season: Season, terms: Terms) -> Bool {
  season.name == terms.name and season.limits == terms.limits
}

// Whether everyone who has yet to play would have a start to begin on that's within these limits.
spec fn can_begin(db: State, number: Int, limits: Limits) -> Bool {
  if not limits.carries_starts { return true }
  number > 1 and every source: Int {
    if would_carry_from(db, number, source) {
      every id: Text {
        if db.saved_start(number, id) is none and db.saved_start(source, id) is some(start) {
          limits.shortest <= start <= limits.longest
        }
      }
    }
  }
}

// While a season's box stays ticked, its starts go on coming from where they did.
spec fn would_carry_from(db: State, number: Int, source: Int) -> Bool {
  if db.saved_season(number)?.limits.carries_starts == true {
    db.saved_source(number) == source
  } else {
    db.is_latest_played(source, number)
  }
}

// Whether everyone begins where the latest season with a game left them, however many have come
// since, and on the opening start if they didn't play in it.
spec fn loses_no_handicap(db: State, number: Int, limits: Limits) -> Bool {
  every earlier: Int {
    if db.is_latest_played(earlier, number) {
      every id: Text {
        db.begins_on(number, limits, id) == (db.saved_start(earlier, id) else limits.opening)
      }
    }
  }
}

// Whether everyone could keep their start if the season had these limits.
spec fn moves_no_start(db: State, number: Int, season: Season, limits: Limits) -> Bool {
  begins_alike = limits.opening == season.limits.opening
    and limits.carries_starts == season.limits.carries_starts
  (begins_alike or not db.has_begun(number)) and every id: Text {
    if db.saved_start(number, id) is some(start) { limits.shortest <= start <= limits.longest }
  }
}
