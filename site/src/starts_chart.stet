// The chart of everyone's starts. Each bar runs from the player's first start to their current one.
import ../../src/handicap { Limits }
import ../../src/standings { Standing, Standings }

pub view StartsChart(standings: Standings, own_id: Str) {
  limits = standings.limits

  <div class="card stack">
    <hgroup>
      <h2>"Everyone's starts"</h2>
      <p>{describe(limits, were_carried: standings.carried_from is not none)}</p>
    </hgroup>
    <div class="ladder">
      <ol>
        for player in standings.players {
          <Rung player={player} limits={limits} is_own={player.player_id == own_id}/>
        }
      </ol>
      <p class="axis"><span>"min {limits.shortest}"</span> <span>"max {limits.longest}"</span></p>
    </div>
    <a href="/seasons/{standings.season.number}">"Averages and results"</a>
  </div>
}

fn describe(limits: Limits, were_carried: Bool) -> Text {
  steps = "win adds {limits.win_step} and a loss takes off {limits.loss_step}"
  if were_carried {
    "A {steps}. Anyone with no start to carry over begins on {limits.opening}."
  } else {
    "From {limits.opening}, a {steps}."
  }
}

view Rung(player: Standing, limits: Limits, is_own: Bool) {
  (from, to) = (percent_along(limits, player.first_start), percent_along(limits, player.start))

  <li
    class="rung"
    class.own={is_own}
    class.leader={player.place == 1}
    class.below={to < from}
    class.idle={player.place is none}
  >
    <span class="place">
      if player.place is some(place) { "{place} " } else { "– " }
    </span>
    <span class="name">"{player.name} "</span>
    <span class="track">
      if limits.shortest <= player.first_start <= limits.longest {
        <i class="opening" style.left="{from}%"></i>
      }
      <i class="bar" style.left="{min(from, to)}%" style.width="{(to - from).abs()}%"></i>
      <i class="tip" style.left="{to}%"></i>
    </span>
    <b>"{player.start} "</b>
    <RecentForm player={player}/>
  </li>
}

// How far a start is from the shortest that's allowed to the longest. Once a game has moved a
// carried start, new limits can leave that outside, and its bar then stops at the track's end.
fn percent_along(limits: Limits, start: Int) -> Int {
  if start < limits.shortest { return 0 }
  if start > limits.longest { return 100 }
  span = limits.longest - limits.shortest
  if span == 0 { 50 } else { (start - limits.shortest) * 100 / span }
}

view RecentForm(player: Standing) {
  <span class="recent wide-only" title="Last five games, oldest first">
    if player.outcomes.is_empty() { "Yet to play" }
    for outcome in player.outcomes[max(0, player.outcomes.size - 5)..] key outcome.number {
      if outcome.has_won { <span class="won">"W"</span> } else { <span class="lost">"L"</span> }
    }
  </span>
}
