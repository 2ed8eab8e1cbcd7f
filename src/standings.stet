// Where everyone stands in a season. Only confirmed games count.
import unicode
import server/backend { User }
import ../share/sides { Side }
import ./game { Game }
import ./handicap { Limits }
import ./scoring { Start }
import ./state { as_regular, is_let_in, State, Viewer }
import ./true_standings {
  are_true_standings, is_longest_first, is_true_heading, is_true_lead, is_true_row,
}

// One of a player's games. `number` counts all of the season's, from 1.
pub data Outcome { number: Int, has_won: Bool, next_start: Int }

pub data Standing {
  key player_id: Text,
  name: Text,
  start: Int,
  first_start: Int,    // the one that they began the season on
  place: Int? = none,  // Equal starts share a place, and someone who hasn't played has none.
  outcomes: List<Outcome> = [],
  first_confirmation_id: Text = "",
  turn_count: Int = 0,
  points: Int = 0,
  best_turn: Int = 0,
  best_finish: Int? = none,
}

// Once the season has ended, its leaders are its champions.
pub data Lead { names: List<Text>, start: Int }

pub data Heading { key number: Int, name: Text, opened: Moment, ended: Moment?, lead: Lead? }

pub data Standings {
  season: Heading,
  limits: Limits,
  carried_from: Text?,  // the name of the season that starts came from, if any did
  game_count: Int,
  players: List<Standing>,
}

// The season that's running, or else the last to end.
export query latest(user: User, db: State) -> Standings? {
  claim if succeeds {
    if result is some(shown) {
      are_true_standings(shown, db, as_regular(user), db.latest_season())
    } else {
      db.latest_season() == 0
    }
  }

  viewer = as_regular(user)
  number = db.season_count(viewer)
  if number == 0 { none } else { work_out(db, viewer, number) }
}

export query of_season(user: User, db: State, number: Int) -> Standings {
  claim succeeds == (is_let_in(user) and db.saved_season(number) is not none)
  claim if succeeds { are_true_standings(result, db, as_regular(user), number) }

  work_out(db, as_regular(user), number)
}

// Every season, newest first.
export query honors(user: User, db: State) -> List<Heading> {
  claim if succeeds {
    result.size == db.latest_season()
      and every i, shown in result { is_true_heading(shown, db, db.latest_season() - i) }
  }

  viewer = as_regular(user)
  count = db.season_count(viewer)
  List.filled_by(count, i => heading(db, viewer, count - i))
}

fn work_out(db: State, viewer: Viewer, number: Int) -> Standings {
  claim succeeds == (db.saved_season(number) is not none)
  claim if succeeds { are_true_standings(result, db, viewer, number) }

  games = db.confirmed_games(viewer, number)
  var players = starts_and_places(db, viewer, number)
  count_games(edit players, games)
  Standings {
    season: heading(db, viewer, number),
    limits: db.season(viewer, number).limits,
    carried_from: db.source_name(viewer, number),
    game_count: games.size,
    players: ranked(players),
  }
}

fn ranked(players: Map<Text, Standing>) -> List<Standing> {
  proved require every id, player in players { player.player_id == id }
  claim is_longest_first(result)
  claim result.all_distinct(row => row.player_id)
  claim every row in result {
    players.get(row.player_id) is some(player) and identical(player, row)
  }

  claim every id, _ in players {
    any row in result { row.player_id == id }
  }

  players.values()
    .sorted_by(player => (player.place is none, -player.start, unicode.name_key(player.name)))
}

// This has everyone who has played, and while the season runs, the regulars who still might.
fn starts_and_places(db: State, viewer: Viewer, number: Int) -> Map<Text, Standing> {
  claim if db.saved_season(number) is not none { succeeds }
  claim if succeeds {
    every id, row in result { row.player_id == id and is_true_row(row, db, viewer, number) }
  }

  claim if succeeds {
    every id: Text { db.saved_start(number, id) is none or result.has(id) }
  }

  starts = db.moved_starts(viewer, number)
  var ids = starts.keys()
  if db.running_season(viewer) == number { ids += db.regulars(viewer).map(((id, _)) => id) }
  Map.of(ids, id => {
    name = db.name_of(viewer, id)
    (
      id,
      Standing {
        player_id: id,
        name,
        start: db.start(viewer, number, id),
        first_start: db.first_start(viewer, number, id),
        place: place_of(starts, id),
      },
    )
  })
}

fn place_of(starts: Map<Text, Start>, player_id: Str) -> Int? {
  own = try starts.get(player_id)
  1 + starts.count((_, other) => other > own)
}

fn count_games(edit players: Map<Text, Standing>, games: [(Text, Game)]) {
  claim every id: Text { players.has(id) == (old players).has(id) }
  claim every id, now in players {
    (old players).get(id) is some(was)
      and (now.player_id, now.name, now.start, now.first_start, now.place)
        == (was.player_id, was.name, was.start, was.first_start, was.place)
  }

  for i, (_, game) in games {
    for side in Side.all {
      edit player = players.get(game.players.get(side))
        else panic("confirming a game saves both players' starts")
      player.count_game(i + 1, game, side)
    }
  }
}

fn Standing.count_game(edit self, number: Int, game: Game, side: Side) {
  :confirmed(confirmation) = game.stage else panic("only confirmed games are counted")
  next_start = confirmation.next_starts.get(side)
  if @outcomes.is_empty() { @first_confirmation_id = confirmation.id }
  has_won = game.leg.winner() == side
  @outcomes.push(Outcome { number, has_won, next_start })
  if has_won {
    winning_turn = game.leg.turns.last() else panic("it takes a turn to win")
    @best_finish = max(@best_finish else 0, winning_turn.total)
  }

  for turn in game.leg.turns {
    if turn.side != side { continue }
    @turn_count += 1
    @points += turn.points_for(side)
    @best_turn = max(@best_turn, turn.points_for(side))
  }
}

fn heading(db: State, viewer: Viewer, number: Int) -> Heading {
  claim succeeds == (db.saved_season(number) is not none)
  claim if succeeds { is_true_heading(result, db, number) }

  season = db.season(viewer, number)
  lead = lead_of(db, viewer, number)
  Heading { number, name: season.name, opened: season.opened, ended: season.ended, lead }
}

fn lead_of(db: State, viewer: Viewer, number: Int) -> Lead? {
  claim is_true_lead(result, db, number)

  starts = db.moved_starts(viewer, number)
  names = handicap.leaders(starts).map(id => db.name_of(viewer, id))
  Lead { names: names.sorted_by(name => unicode.name_key(name)), start: try starts.values().max() }
}
