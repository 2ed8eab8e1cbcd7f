// A game that's on, as a small chalkboard that leads to its screen.
import ../../share/sides { Side }
import ../../src/games { Summary }

pub view GameCard(game: Summary) {
  <a class="chalkboard game-card" href="/games/{game.id}">
    for side in Side.all {
      score = game.scores.get(side)
      <p class.lit={game.thrower == side or game.winner == side}>
        <span>"{score.name} "</span>
        <b>{score.left}</b>
      </p>
    }
    <small>{caption(game)}</small>
  </a>
}

fn caption(game: Summary) -> Text {
  if game.winner is some(side) {
    return "{game.scores.get(side).name} won. Waiting to be confirmed"
  }

  if game.phase is :playing and game.thrower is some(side) {
    return "{game.scores.get(side).name} to throw"
  }

  "Waiting for {game.scores.away.name} to accept"
}
