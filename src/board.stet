// Who's playing now, and who's free.
import unicode
import server/backend { User }
import ./games { summarize, Summary }
import ./state { as_regular, is_unsettled, State }
import ./true_scores { is_true_summary }

// `start` is none between seasons.
pub data Regular { key id: Text, name: Text, start: Int?, is_in_game: Bool }

export query regulars(user: User, db: State) -> List<Regular> {
  claim if succeeds
      and db.saved_season(db.latest_season()) is some(latest)
      and latest.ended is none {
    every shown in result {
      shown.start == db.stands_on(db.latest_season(), latest.limits, shown.id)
    }
  }

  // A challenge goes to the id that's beside the name which was picked.
  claim if succeeds {
    every shown in result {
      db.is_on_board(shown.id) and db.goes_by(shown.id, shown.name)
    }
  }

  claim if succeeds {
    every id: Text {
      if db.is_on_board(id) {
        any shown in result { shown.id == id }
      }
    }
  }

  viewer = as_regular(user)
  season = db.running_season(viewer)
  listed = db.regulars(viewer).map(((id, player)) => Regular {
    id,
    name: player.name,
    start: if season is some(number) { db.start(viewer, number, id) } else { none },
    is_in_game: db.is_in_game(viewer, id),
  })

  listed.sorted_by(regular => unicode.name_key(regular.name))
}

export query open_games(user: User, db: State) -> List<Summary> {
  claim if succeeds {
    every shown in result {
      db.saved_game(shown.id) is some(saved)
        and is_unsettled(saved)
        and is_true_summary(shown, db, saved)
    }
  }

  claim if succeeds and db.is_in_season() {
    every id: Text {
      if db.saved_game(id) is some(saved)
          and saved.season == db.latest_season()
          and is_unsettled(saved) {
        any shown in result { shown.id == id }
      }
    }
  }

  viewer = as_regular(user)
  season = db.running_season(viewer) else return []
  db.open_games(viewer, season).map(((id, game)) => summarize(db, viewer, id, game))
}
