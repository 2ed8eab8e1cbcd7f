// Who's playing now, and who's free.
import unicode
import server/backend { User }
import ./games { summarize, Summary }
import ./state { as_regular, State }

// `start` is none between seasons.
pub data Regular { key id: Text, name: Text, start: Int?, is_in_game: Bool }

export query regulars(user: User, db: State) -> List<Regular> {
  viewer = as_regular(user)
  season = db.running_season(viewer)
  listed = db.regulars(viewer).map(((id, player)) => Regular {
    id,
    name: player.name,
    start: if season is some(number) { db.start(viewer, number, id) } else { none },
    is_in_game: db.is_in_game(viewer, id),
  })

  listed.sorted_by(regular => unicode.name_key(regular.name))
}

export query open_games(user: User, db: State) -> List<Summary> {
  viewer = as_regular(user)
  season = db.running_season(viewer) else return []
  db.open_games(viewer, season).map(((id, game)) => summarize(db, viewer, id, game))
}
