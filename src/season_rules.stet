// What the rules about seasons in rules.stet mean.
part of state

fn seasons_run_in_turn(before: State, after: State) -> Bool {
  after.seasons.all_changes(before.seasons, (number, was, now) => {
    if was is some(season) { return season.ended is none and now is not none }
    number == before.seasons.size() + 1 and not before.is_running(number - 1)
  })
}

fn ends_with_no_open_game(before: State, after: State) -> Bool {
  after.seasons.all_changes(before.seasons, (number, _, now) => {
    now?.ended is none or after.games.count_by(it => it.open_in_season, number) == 0
  })
}

fn opens_no_late_game(before: State, after: State) -> Bool {
  after.games.all_changes(before.games, (_, _, now) => {
    game = now else return true
    not game.is_open() or after.seasons.get(game.season)?.ended is none
  })
}

// What those two keep true of all the rows, from a new pub onward.
spec fn State.has_no_game_left_open(self) -> Bool {
  every id: Text {
    if @games.row(id) is some(game) and is_unsettled(game) {
      @seasons.row(game.season)?.ended is none
    }
  }
}

pub proof fn a_new_pub_has_no_game_left_open() { claim State {}.has_no_game_left_open() }
