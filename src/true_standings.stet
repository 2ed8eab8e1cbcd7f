// What a screen has to be told about a season's saved starts. The queries' claims use these.
import ./standings { Heading, Lead }
import ./state { State }

// The lead is the longest saved start, with the name of everyone who is on it, and no other.
pub spec fn is_true_lead(shown: Lead?, db: State, season: Int) -> Bool {
  lead = shown else return every id: Text { db.saved_start(season, id) is none }
  not lead.names.is_empty()
    and every id: Text {
      if db.saved_start(season, id) is some(start) {
        start < lead.start
          or (start == lead.start and any name in lead.names { db.goes_by(id, name) })
      }
    }
    and every name in lead.names {
      any id: Text {
        db.saved_start(season, id) == lead.start and db.goes_by(id, name)
      }
    }
}

// The page calls the leaders champions if it's told that the season has ended.
pub spec fn is_true_heading(heading: Heading, db: State, number: Int) -> Bool {
  db.saved_season(number) is some(season)
    and heading.number == number
    and heading.name == season.name
    and heading.ended == season.ended
    and is_true_lead(heading.lead, db, number)
}
