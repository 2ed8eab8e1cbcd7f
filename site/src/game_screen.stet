// One game, as its players and anyone who's watching see it.
import locale
import ../../src/account
import ../../src/games
import ./chalkboard { Scoreboard, TurnSheet }
import ./game_controls { Controls }
import ./layout { Shell }

view GameScreen(id: Text) at "/games/{id}" in Shell {
  live game = await Server.games.details(id)
  live me = await Server.account.me()
  live heading = "{@game.summary.scores.home.name} v {@game.summary.scores.away.name}"

  <title>{@heading}</title>
  <main class="flow">
    <hgroup>
      <h1>{@heading}</h1>
      <p>"{@game.season_name} · {locale.date_time(@game.summary.began)}"</p>
    </hgroup>
    <div class="oche">
      <Scoreboard game={@game}/>
      <div class="controls"><Controls game={@game} own_game_id={@me.game_id}/></div>
      <TurnSheet game={@game}/>
    </div>
  </main>
}
