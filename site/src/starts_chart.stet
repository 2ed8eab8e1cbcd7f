// The chart of everyone's starts. Each bar runs from the opening start to the player's own.
import ../../src/handicap { Limits }
import ../../src/standings { Standing, Standings }

pub view StartsChart(standings: Standings, own_id: Str) {
  limits = standings.limits

  <div class="card stack">
    <hgroup>
      <h2>"Everyone's starts"</h2>
      <p>
        "From {limits.opening}, a win adds {limits.win_step} and a loss takes off {limits.loss_step}."
      </p>
    </hgroup>
    <div class="ladder">
      <ol>
        for player in standings.players {
          <Rung player={player} limits={limits} is_own={player.player_id == own_id}/>
        }
      </ol>
      <p class="axis"><span>"min {limits.shortest}"</span> <span>"max {limits.longest}"</span></p>
    </div>
    <a href="/seasons/{standings.season.number}">"Averages and results"</a>
  </div>
}

view Rung(player: Standing, limits: Limits, is_own: Bool) {
  (from, to) = (percent_along(limits, limits.opening), percent_along(limits, player.start))

  <li
    class="rung"
    class.own={is_own}
    class.leader={player.place == 1}
    class.below={to < from}
    class.idle={player.place is none}
  >
    <span class="place">
      if player.place is some(place) { "{place} " } else { "– " }
    </span>
    <span class="name">"{player.name} "</span>
    <span class="track">
      <i class="opening" style.left="{from}%"></i>
      <i class="bar" style.left="{min(from, to)}%" style.width="{(to - from).abs()}%"></i>
      <i class="tip" style.left="{to}%"></i>
    </span>
    <b>"{player.start} "</b>
    <RecentForm player={player}/>
  </li>
}

// How far a start is from the shortest that's allowed to the longest.
fn percent_along(limits: Limits, start: Int) -> Int {
  span = limits.longest - limits.shortest
  if span == 0 { 50 } else { (start - limits.shortest) * 100 / span }
}

view RecentForm(player: Standing) {
  <span class="recent wide-only" title="Last five games, oldest first">
    if player.outcomes.is_empty() { "Yet to play" }
    for outcome in player.outcomes[max(0, player.outcomes.size - 5)..] key outcome.number {
      if outcome.has_won { <span class="won">"W"</span> } else { <span class="lost">"L"</span> }
    }
  </span>
}
