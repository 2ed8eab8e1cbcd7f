// How each start has moved, game by game. The lines are drawn in games and points, and stretched to
// fit, so the labels stay the same size on any screen.
import ../../src/standings { Standing, Standings }

pub view HistoryChart(standings: Standings) {
  var picked: Text? = none

  // A new line comes last in this order, so the others keep their colors and dashes. A game's
  // number orders those whose confirmations have no ids.
  live players = standings.players
    .filter(player => player.place is not none)
    .sorted_by(
      player => (
        player.first_confirmation_id[..],
        player.outcomes.first()?.number else 0,
        player.player_id[..],
      )
    )
  live scale = Scale(standings)

  if standings.game_count == 0 { return }
  <div class="card stack">
    <hgroup>
      <h2>"How the starts have moved"</h2>
      <p>"The lines level out as the regulars become evenly matched. Pick a name to follow it."</p>
    </hgroup>
    <div class="plot">
      for start in @scale.marks() {
        <span class="mark" style.top="{@scale.percent_down(start)}%">{start}</span>
      }
      <svg
        viewBox="0 0 {standings.game_count} {@scale.height()}"
        preserveAspectRatio="none"
        role="img"
        aria-label="Each player's start after each game"
      >
        for i, player in @players {
          <polyline
            class="series-{i % 8 + 1}"
            class.dashed={i / 8 % 2 == 1}
            class.faint={@picked is not none and @picked != player.player_id}
            points={line_for(player, standings.game_count, @scale)}
          />
        }
      </svg>
    </div>
    <p class="games-axis"><span>"Opening"</span> <span>"Game {standings.game_count}"</span></p>
    <div class="row legend">
      for i, player in @players {
        is_picked = @picked == player.player_id
        <button
          class="ghost small with-name series-{i % 8 + 1}"
          class.dashed={i / 8 % 2 == 1}
          aria-pressed={is_picked}
          on.click={@picked = if is_picked { none } else { player.player_id }}
        >
          {player.name}
        </button>
      }
    </div>
  </div>
}

// The starts that the chart has to reach.
data Scale { low: Int, opening: Int, high: Int }

fn Scale.new(standings: Standings) -> Scale {
  opening: Int = standings.limits.opening
  starts = standings.players
    .filter(player => player.place is not none)
    .flat_map(player => [player.first_start] + player.outcomes.map(outcome => outcome.next_start))
  Scale {
    low: min(starts.min() else opening, opening),
    opening,
    high: max(starts.max() else opening, opening),
  }
}

fn Scale.height(self) -> Int { max(@high - @low, 1) }
fn Scale.percent_down(self, start: Int) -> F64 { F64(@high - start) * 100.0 / F64(@height()) }

// These are a few starts to label, which are whole tens from the opening one.
fn Scale.marks(self) -> List<Int> {
  step = @height().ceil_div(50) * 10
  first = @opening - (@opening - @low) / step * step
  List.filled_by((@high - first) / step + 1, i => first + i * step)
}

// A line is level through other people's games, and slopes across the player's own.
fn line_for(player: Standing, game_count: Int, scale: Scale) -> Text {
  var y = scale.high - player.first_start
  var points: Text = "0,{y}"
  for outcome in player.outcomes {
    points.add(" {outcome.number - 1},{y}")
    y = scale.high - outcome.next_start
    points.add(" {outcome.number},{y}")
  }

  "{points} {game_count},{y}"
}
