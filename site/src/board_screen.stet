// The first screen: the starts, the games that are on, and a way into one.
import ../../src/account
import ../../src/board
import ./challenge_form { ChallengeForm }
import ./game_card { GameCard }
import ./layout { Shell }

view BoardScreen() at "/" in Shell {
  live me = await Server.account.me()
  live regulars = await Server.board.regulars()
  live open_games = await Server.board.open_games()
  live own = @regulars.first_where(regular => regular.id == @me.id)

  <title>"The board"</title>
  <main class="flow">
    if @own?.start is some(start) {
      <h1>"The board"</h1>
      <div class="stack">
        if @own?.is_in_game == false {
          <ChallengeForm
            own_start={start}
            others={@regulars.filter(regular => regular.id != @me.id)}
          />
        }
        for game in @open_games { <GameCard game={game}/> }
      </div>
    } else {
      <NoSeason is_landlord={@me.role is :landlord}/>
    }
  </main>
}

view NoSeason(is_landlord: Bool) {
  <div class="card stack">
    <h2>"No season is running"</h2>
    if is_landlord {
      <p class="muted">"Choose the opening start and the limits, and the regulars can begin."</p>
      <a class="button primary" href="/landlord">"Open a season"</a>
    } else {
      <p class="muted">"You can play as soon as the landlord opens one."</p>
    }
  </div>
}
