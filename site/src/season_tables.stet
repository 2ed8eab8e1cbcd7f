// A season's figures for each player, and its list of results.
import fields
import extra/data_table { column, DataTable }
import ../../src/games { GameResult }
import ../../src/standings { Standing }

// `average` is the points scored in a turn, counting a bust as none.
data LeagueRow {
  id: Text,
  name: Text,
  place: Int?,
  start: Int,
  played: Int,
  won: Int,
  lost: Int,
  average: F64?,
  best_turn: Int?,
  best_finish: Int?,
}

LeagueRow is fields.Fields

fn LeagueRow.new(player: Standing) -> LeagueRow {
  (played, won) = (player.outcomes.size, player.outcomes.count(outcome => outcome.has_won))
  has_thrown = player.turn_count > 0
  LeagueRow {
    id: player.player_id,
    name: player.name,
    place: player.place,
    start: player.start,
    played,
    won,
    lost: played - won,
    average: if has_thrown { F64(player.points) / F64(player.turn_count) } else { none },
    best_turn: if has_thrown { player.best_turn } else { none },
    best_finish: player.best_finish,
  }
}

const usual_page_size = data_table.Query {}.page_size

pub view LeagueTable(players: List<Standing>) {
  live columns = [
    column("name", "Player"),
    column("place", "Place"),
    column("start", "Start"),
    column("played", "Played"),
    column("won", "Won"),
    column("lost", "Lost"),
    column("average", "Average turn"),
    column("best_turn", "Best turn"),
    column("best_finish", "Best finish"),
  ]
  live rows = players.map(player => LeagueRow(player))
  live league = data_table.table(@rows, row => row.id, @columns, default_sort: "place")

  <data_table.Table table={@league} label="League table" class="league">
    view cell(row, field) {
      match (field, row.average) {
        ("name", _) => <span class="player">{row.name}</span>
        ("start", _) => <b>{row.start}</b>
        ("average", some(average)) => "{average.to_fixed(1)}"
        else => "{@league.cell_text(row, field)}"
      }
    }
  </data_table.Table>

  // A long table keeps its footer even on one page, so that the page size can be put back.
  if @league.page_count > 1 or players.size > usual_page_size {
    <data_table.Footer table={@league}/>
  }
}

pub view ResultsTable(results: List<GameResult>) {
  live columns = [
    column("winner", "Winner"),
    column("winner_start", "From"),
    column("loser", "Loser"),
    column("loser_left", "Left on"),
    column("turn_count", "Turns to win"),
    column("winning_total", "Finish", also_shows: ["winning_double"]),
    column("began", "Played"),
  ]
  live listed = data_table.table(results, game => game.id, @columns)

  <DataTable table={@listed} label="Results" empty="No games have been confirmed.">
    view cell(game, field) {
      match field {
        "winner" => <a class="row-link player" href="/games/{game.id}">{game.winner}</a>
        "loser" => <span class="player">{game.loser}</span>
        "winning_total" => {
          "{game.winning_total}"
          if game.winning_double is some(double) { " on {double}" }
        }
        else => "{@listed.cell_text(game, field)}"
      }
    }
  </DataTable>
}
