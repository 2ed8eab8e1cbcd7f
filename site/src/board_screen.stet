// The first screen: the starts, the games that are on, and a way into one.
import ../../src/account { Me }
import ../../src/board { Regular }
import ../../src/standings
import ./challenge_form { ChallengeForm }
import ./dartboard { Dartboard }
import ./game_card { GameCard }
import ./history_chart { HistoryChart }
import ./layout { Shell }
import ./season_header { SeasonHeader }
import ./starts_chart { StartsChart }

view BoardScreen() at "/" in Shell {
  live me = await Server.account.me()
  live latest = await Server.standings.latest()
  live regulars = await Server.board.regulars()
  live open_games = await Server.board.open_games()

  <title>"The board"</title>
  <main class="flow">
    if @latest is some(standings) {
      <SeasonHeader standings={standings}/>
    } else {
      <h1>"The board"</h1>
    }
    <div class="columns">
      <div class="stack">
        <WayIn me={@me} regulars={@regulars}/>
        if not @open_games.is_empty() { <h2>"At the oche"</h2> }
        for game in @open_games.sorted_by(game => game.id != @me.game_id) {
          <GameCard game={game}/>
        }
      </div>
      if @latest is some(standings) {
        <div class="stack wide">
          <StartsChart standings={standings} own_id={@me.id}/>

          // The key drops a picked name when the season changes, since they may have no line in it.
          <HistoryChart standings={standings} key={standings.season.number}/>
        </div>
      }
    </div>
  </main>
}

view WayIn(me: Me, regulars: List<Regular>) {
  if me.game_id is not none { return }
  if regulars.first_where(regular => regular.id == me.id)?.start is some(start) {
    <ChallengeForm own_start={start} others={regulars.filter(regular => regular.id != me.id)}/>
  } else {
    <NoSeason is_landlord={me.role is :landlord}/>
  }
}

view NoSeason(is_landlord: Bool) {
  <div class="card pub-sign">
    <Dartboard/>
    <h2>"No season is running"</h2>
    if is_landlord {
      <p class="muted">"Choose the opening start and the limits, and the regulars can begin."</p>
      <a class="button primary" href="/landlord">"Open a season"</a>
    } else {
      <p class="muted">"You can play as soon as the landlord opens one."</p>
    }
  </div>
}
