// What this person can do in a game.
import calls { Seen }
import icons { Icon }
import widgets/dialog
import ../../share/sides { Side }
import ../../src/game { Stamp }
import ../../src/games { Details, Summary }
import ../../src/moves
import ./challenge_form
import ./commentary { headline, name_of, remark, subject }
import ./keypad { Keypad }

// `own_game_id` is the open game that this person is in, which may be another one.
pub view Controls(game: Details, own_game_id: Text?) {
  <div class="card stack" tabindex="-1">
    <div role="status">
      <h2>{headline(game)}</h2>
      if remark(game) is some(text) { <p class="muted">{text}</p> }
    </div>
    if game.summary.winner is not none { <NextStarts game={game.summary}/> }
    <MainMove game={game}/>
    if game.wants_to_stop is some(side) {
      <p class="alert warning">"{subject(game, side)} asked to call this game off."</p>
    }
    if not game.my_actions.is_empty() {
      <div class="row"><TakeBackButton game={game}/> <CallOffButton game={game}/></div>
    } else {
      <WhatNext game={game} own_game_id={own_game_id}/>
      <a class="button" href="/">"Back to the board"</a>
    }
  </div>
}

fn seen(game: Details) -> Seen<Stamp> {
  // allow(unchecked-edit): a game is meant to change as people watch it.
  Seen.of(game.stamp)
}

view MainMove(game: Details) {
  if game.my_actions.has(:throw) and game.my_side is some(side) {
    <Keypad key={game.stamp.revision} seen={seen(game)} score={game.summary.scores.get(side)}/>
  }
  if game.my_actions.has(:accept) {
    <button class="primary main" on.click={await Server.moves.accept(seen(game))}>"Game on"</button>
  }
  if game.my_actions.has(:confirm) {
    <button class="primary main" on.click={await Server.moves.confirm(seen(game))}>
      "Confirm the result"
    </button>
    if not game.my_actions.has(:take_back) {
      <small>
        "If it's wrong, the winner or a landlord who isn't playing can take the last turn back."
      </small>
    }
  }
}

view NextStarts(game: Summary) {
  <ul class="list next-starts" aria-label="Next starts">
    for side in Side.all {
      score = game.scores.get(side)
      next = score.next_start else continue
      <li>
        <div>{score.name}</div>
        if next == score.start {
          "stays on the limit, {next}"
        } else {
          <span>"{score.start} → " <b>{next}</b></span>
        }
      </li>
    }
  </ul>
}

view WhatNext(game: Details, own_game_id: Text?) {
  own_side = game.my_side else return

  if own_game_id is some(id) {
    if id != game.summary.id {
      <a class="button primary main" href="/games/{id}">"On to your next game"</a>
    }
  } else if game.may_rematch and game.summary.winner is some(winner) {
    // By custom the loser throws first, and whoever challenges is the new game's home side.
    first: Side = if winner == own_side { :away } else { :home }
    opponent = game.summary.scores.get(own_side.other())
    <button class="primary main" on.click={challenge_form.challenge(opponent.player_id, first)}>
      "Rematch"
    </button>
  }
}

view TakeBackButton(game: Details) {
  if game.my_actions.has(:take_back) and game.latest is some(turn) {
    whose = if game.my_side == turn.side { "my" } else { "{name_of(game, turn.side)}'s" }
    <button class="with-name" on.click={await Server.moves.take_back(seen(game))}>
      <Icon name={icons.undo_2}/>
      "Take back {whose} {turn.total}"
    </button>
  }
}

view CallOffButton(game: Details) {
  if game.my_actions.has(:ask_to_stop) {
    <button class="ghost" on.click={await Server.moves.ask_to_stop(seen(game))}>
      "Ask to stop"
    </button>
  } else if game.my_actions.has(:call_off) and game.summary.phase is :challenged {
    <button on.click={await Server.moves.call_off(seen(game))}>
      if game.my_side == :away { "Not now" } else { "Withdraw the challenge" }
    </button>
  } else if game.my_actions.has(:call_off) {
    <button class="ghost" on.click={call_off_if_sure(seen(game))}>"Call it off"</button>
  }
}

// `shown` is from before the question, so a turn that's thrown meanwhile gets this refused.
action call_off_if_sure(shown: Seen<Stamp>) {
  skip if running

  is_sure = await dialog.confirm(
    "Call this game off?",
    detail: "Nobody wins, and no starts move.",
    accept: "Yes, call it off",
    decline: "Play on",
    is_destructive: true,
  )
  if is_sure { await Server.moves.call_off(shown) }
}
