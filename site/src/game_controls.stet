// What's happening in a game, and what this person can do about it.
import calls { Seen }
import icons { Icon }
import widgets/dialog
import ../../share/sides { Side }
import ../../src/game { Stamp }
import ../../src/games { Details, Summary }
import ../../src/moves
import ./keypad { Keypad }

pub view Controls(game: Details) {
  <div class="card stack" tabindex="-1">
    <div role="status">
      <h2>{headline(game)}</h2>
      if remark(game) is some(text) { <p class="muted">{text}</p> }
    </div>
    if game.summary.winner is not none { <NextStarts game={game.summary}/> }
    if game.my_actions.has(:throw) and game.my_side is some(side) {
      <Keypad
        key={game.stamp.revision}
        stamp={game.stamp}
        left={game.summary.scores.get(side).left}
      />
    }
    if game.my_actions.has(:accept) {
      <button class="primary main" on.click={await Server.moves.accept(Seen.of(game.stamp))}>
        "Game on"
      </button>
    }
    if game.my_actions.has(:confirm) {
      <button class="primary main" on.click={await Server.moves.confirm(Seen.of(game.stamp))}>
        "Confirm the result"
      </button>
    }
    if game.wants_to_stop is some(side) {
      <p class="alert warning">"{subject(game, side)} asked to call this game off."</p>
    }
    if not game.my_actions.is_empty() {
      <div class="row"><TakeBackButton game={game}/> <CallOffButton game={game}/></div>
    } else {
      <a class="button" href="/">"Back to the board"</a>
    }
  </div>
}

fn name_of(game: Details, side: Side) -> Text { game.summary.scores.get(side).name }

fn subject(game: Details, side: Side) -> Text {
  if game.my_side == side { "You" } else { name_of(game, side) }
}

fn headline(game: Details) -> Text {
  if game.summary.winner is some(side) { return "{subject(game, side)} won" }
  if game.summary.phase is :challenged {
    if game.my_side == :away { return "{name_of(game, :home)} has challenged you" }
    return "Waiting for {name_of(game, :away)} to accept"
  }

  side = game.summary.thrower else return "Called off"
  if game.my_side == side { "Your throw" } else { "{name_of(game, side)} to throw" }
}

fn remark(game: Details) -> Text? {
  match game.summary.phase {
    :challenged => "{subject(game, try game.summary.thrower)} will throw first."
    :playing => {
      turn = try game.taken_back
      "{name_of(game, turn.side)}'s {turn.total} was taken back."
    }
    :won => {
      loser = name_of(game, (try game.summary.winner).other())
      "The starts move once {loser} or the landlord confirms it."
    }
    :confirmed => "Confirmed by {try game.closed_by}."
    :called_off => "{try game.closed_by} called it off, so no starts moved."
  }
}

view NextStarts(game: Summary) {
  <ul class="list next-starts" aria-label="Next starts">
    for side in Side.all {
      score = game.scores.get(side)
      next = score.next_start else continue
      <li>
        <div>{score.name}</div>
        if next == score.start {
          "stays on the limit, {next}"
        } else {
          <span>"{score.start} → " <b>{next}</b></span>
        }
      </li>
    }
  </ul>
}

view TakeBackButton(game: Details) {
  if game.my_actions.has(:take_back) and game.latest is some(turn) {
    whose = if game.my_side == turn.side { "my" } else { "{name_of(game, turn.side)}'s" }
    <button on.click={await Server.moves.take_back(Seen.of(game.stamp))}>
      <Icon name={icons.undo_2}/>
      "Take back {whose} {turn.total}"
    </button>
  }
}

view CallOffButton(game: Details) {
  if game.my_actions.has(:ask_to_stop) {
    <button class="ghost" on.click={await Server.moves.ask_to_stop(Seen.of(game.stamp))}>
      "Ask to stop"
    </button>
  } else if game.my_actions.has(:call_off) and game.summary.phase is :challenged {
    <button on.click={await Server.moves.call_off(Seen.of(game.stamp))}>
      if game.my_side == :away { "Not now" } else { "Withdraw the challenge" }
    </button>
  } else if game.my_actions.has(:call_off) {
    <button class="ghost" on.click={call_off_if_sure(game.stamp)}>"Call it off"</button>
  }
}

// The stamp is from before the question, so a turn that's thrown meanwhile gets this refused.
action call_off_if_sure(stamp: Stamp) {
  skip if running

  is_sure = await dialog.confirm(
    "Call this game off?",
    detail: "Nobody wins, and no starts move.",
    accept: "Yes, call it off",
    decline: "Play on",
    is_destructive: true,
  )
  if is_sure { await Server.moves.call_off(Seen.of(stamp)) }
}
