// A game's scores, as they'd be chalked up.
import ../../share/darts { way_out, way_out_on_double }
import ../../share/sides { Side }
import ../../src/games { ChalkLine, Details, Score }
import ./commentary { why_bust }

pub view Scoreboard(game: Details) {
  <div class="chalkboard halves">
    for side in Side.all { <Remaining game={game} side={side}/> }
  </div>
}

view Remaining(game: Details, side: Side) {
  score = game.summary.scores.get(side)
  is_lit = game.summary.thrower == side or game.summary.winner == side

  <div class="side" class.lit={is_lit}>
    <h2>{score.name}</h2>
    <strong class="left">{score.left}</strong>
    <p class="from">
      "from {score.start}"
      if game.chalk.get(side).last() is some(line) {
        if line.is_bust { " · bust" } else { " · last {line.total}" }
      }
    </p>
    <p class="needs">
      if score.needs_double { "Double to finish" }
    </p>
    <p class="way-out">
      if game.summary.phase is :playing and suggestion(score) is some(way) {
        "Out with {way.join(", ")}"
      }
      if game.summary.winner == side and game.latest?.double is some(double) {
        "Won on {double.label()}"
      }
    </p>
  </div>
}

fn suggestion(score: Score) -> List<Text>? {
  if score.needs_double { way_out_on_double(score.left) } else { way_out(score.left) }
}

pub view TurnSheet(game: Details) {
  if game.latest is none { return }

  rounds = max(game.chalk.home.size, game.chalk.away.size)

  <div class="chalkboard halves">
    for side in Side.all {
      score = game.summary.scores.get(side)
      <ol class={side.name} style.grid-row="span {rounds}" aria-label="{score.name}'s turns">
        for i, line in game.chalk.get(side) key i { <TurnLine line={line} score={score}/> }
      </ol>
    }
  </div>
}

view TurnLine(line: ChalkLine, score: Score) {
  <li class.bust={line.is_bust} class.ton={line.total >= 100 and not line.is_bust}>
    <b>{line.total}</b>
    <small>
      if line.is_bust { " bust " } else { " leaves " }
    </small>
    <span>{line.left}</span>
    if why_bust(line, score) is some(reason) { <small class="why">" {reason}"</small> }
  </li>
}
