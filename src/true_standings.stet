// What a screen has to be told about a season's saved starts. The queries' claims use these.
import ./standings { Heading, Lead, Standing, Standings }
import ./state { State, Viewer }

// The lead is the longest saved start, with the name of everyone who is on it, and no other.
pub spec fn is_true_lead(shown: Lead?, db: State, season: Int) -> Bool {
  lead = shown else return every id: Text { db.saved_start(season, id) is none }
  not lead.names.is_empty()
    and every id: Text {
      if db.saved_start(season, id) is some(start) {
        start < lead.start
          or (start == lead.start and any name in lead.names { db.goes_by(id, name) })
      }
    }
    and every name in lead.names {
      any id: Text {
        db.saved_start(season, id) == lead.start and db.goes_by(id, name)
      }
    }
}

// The page calls the leaders champions if it's told that the season has ended.
pub spec fn is_true_heading(heading: Heading, db: State, number: Int) -> Bool {
  db.saved_season(number) is some(season)
    and heading.number == number
    and heading.name == season.name
    and heading.ended == season.ended
    and is_true_lead(heading.lead, db, number)
}

// A place is one more than the number of longer starts. `moved_starts` is proved to be just the
// season's saved starts.
pub spec fn is_true_row(row: Standing, db: State, viewer: Viewer, number: Int) -> Bool {
  db.goes_by(row.player_id, row.name)
    and db.saved_season(number) is some(season)
    and row.first_start == db.begins_on(number, season.limits, row.player_id)
    and if db.saved_start(number, row.player_id) is some(own) {
      row.start == own
        and row.place == 1 + db.moved_starts(viewer, number).count((_, other) => other > own)
    } else {
      row.start == row.first_start and row.place is none
    }
}

pub spec fn is_longest_first(rows: [Standing]) -> Bool {
  every i in 1..rows.size {
    rows[i].place is none or (rows[i - 1].place is not none and rows[i - 1].start >= rows[i].start)
  }
}

// A season is named just if someone's start was carried over, and it's the one that that came from.
spec fn is_true_source(shown: Standings, db: State, number: Int) -> Bool {
  if shown.limits.carries_starts
      and db.saved_source(number) is some(source)
      and db.was_played(source) {
    shown.carried_from == db.saved_season(source)?.name
  } else {
    shown.carried_from is none
  }
}

// Everyone who has played is listed, and nobody twice.
pub spec fn are_true_standings(shown: Standings, db: State, viewer: Viewer, number: Int) -> Bool {
  is_true_heading(shown.season, db, number)
    and db.saved_season(number)?.limits == shown.limits
    and is_true_source(shown, db, number)
    and every row in shown.players { is_true_row(row, db, viewer, number) }
    and is_longest_first(shown.players)
    and shown.players.all_distinct(row => row.player_id)
    and every id: Text {
      db.saved_start(number, id) is none or any row in shown.players { row.player_id == id }
    }
}
