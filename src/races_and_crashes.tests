// What a game comes to when calls are repeated, late or simultaneous, or the server fails.
import tasks
import server/scenarios { kill, start }
import ../share/doubles { Double }
import ./handicap { Limits }
import ./helpers {
  challenged, change_winter, double_limits, game_after, id_of, landlord_called, open_season,
  refusal, regular, test_limits,
}
import ./main { play }
import ./moves
import ./seasons
import ./standings

with scenarios

const moved_on =
  "The game had moved on before that arrived, so it changed nothing. Check the score."

const is_final = "This game has already been confirmed."

test "a turn sent twice counts once, even when it's that player's turn again" {
  play(() => {
    (_, ann, bo) = (open_season(), regular("Ann"), regular("Bo"))
    fixture = game_after(ann, bo, [])
    turn = Server.moves.throw(fixture.seen(), 26)
    ann.send(turn)
    expect refusal(ann, turn) == moved_on
    bo.send(Server.moves.throw(fixture.seen(), 45))
    expect refusal(ann, turn) == moved_on
    expect fixture.left() == (75, 56)
  })
}

test "a late copy of a turn doesn't undo its take-back" {
  play(() => {
    (_, ann, bo) = (open_season(), regular("Ann"), regular("Bo"))
    fixture = game_after(ann, bo, [])
    turn = Server.moves.throw(fixture.seen(), 26)
    ann.send(turn)
    ann.send(Server.moves.take_back(fixture.seen()))
    expect refusal(ann, turn) == moved_on
    expect fixture.left() == (101, 101)
  })
}

test "a win that's been taken back can't be confirmed from a screen that still shows it" {
  play(() => {
    (_, ann, bo) = (open_season(), regular("Ann"), regular("Bo"))
    fixture = game_after(ann, bo, [101])
    confirming = Server.moves.confirm(fixture.seen())
    ann.send(Server.moves.take_back(fixture.seen()))
    expect refusal(bo, confirming) == moved_on
  })
}

test "if the thrower and the landlord take back a turn at once, only that one goes" {
  play(() => {
    (landlord, ann, bo) = (open_season(), regular("Ann"), regular("Bo"))
    fixture = game_after(ann, bo, [60, 45])
    (callers, call) = ([bo, landlord], Server.moves.take_back(fixture.seen()))
    replies = simulate(only: [], () => tasks.map_index(2, i => refusal(callers[i], call)))
    expect replies.sorted() == ["", moved_on]
    expect fixture.left() == (41, 101)
  })
}

test "if the loser and the landlord confirm at once, the starts move once" {
  play(() => {
    (landlord, ann, bo) = (open_season(), regular("Ann"), regular("Bo"))
    call = Server.moves.confirm(game_after(ann, bo, [101]).seen())
    callers = [bo, landlord]
    replies = simulate(only: [], () => tasks.map_index(2, i => refusal(callers[i], call)))
    expect replies.sorted() == ["", is_final]
    expect challenged(ann, bo).left() == (131, 86)
  })
}

test "if two copies of a turn come at once, one counts" {
  play(() => {
    (_, ann, bo) = (open_season(), regular("Ann"), regular("Bo"))
    fixture = game_after(ann, bo, [])
    turn = Server.moves.throw(fixture.seen(), 26)
    replies = simulate(only: [], () => tasks.map_index(2, _ => refusal(ann, turn)))
    expect replies.sorted() == ["", moved_on] and fixture.left() == (75, 101)
  })
}

test "if two copies of a turn name different doubles, the one that counts is recorded" {
  play(() => {
    (_, ann, bo) = (open_season(limits: double_limits), regular("Ann"), regular("Bo"))
    fixture = game_after(ann, bo, [])
    named = [Double.bed(20), Double.bull]
    turns = named.map(double => Server.moves.throw(fixture.seen(), 101, :hit(double)))
    replies = simulate(only: [], () => tasks.map_index(2, i => refusal(ann, turns[i])))
    expect replies.sorted() == ["", moved_on]
    expect fixture.details().latest?.double == named[if replies[0] == "" { 0 } else { 1 }]
  })
}

test "if a challenge and a new finish come together, both players go by the same one" {
  play(() => {
    (landlord, ann, bo) = (open_season(), regular("Ann"), regular("Bo"))
    (fixture, changing) = simulate(
      only: [],
      () => tasks.all(
        () => challenged(ann, bo),
        () => change_winter(landlord, test_limits, double_limits),
      ),
    )

    bo.send(Server.moves.accept(fixture.seen()))
    expect [changing, fixture.try_throw(100), fixture.try_throw(100)] == ["", "", ""]
    expect fixture.left() is (1, 1) | (101, 101)
  })
}

test "if a win is confirmed and taken back at once, the starts move only if it stands" {
  play(() => {
    (landlord, ann, bo) = (open_season(), regular("Ann"), regular("Bo"))
    fixture = game_after(ann, bo, [101])
    seen = fixture.seen()
    (confirming, taking_back) = simulate(
      only: [],
      () => tasks.all(
        () => refusal(bo, Server.moves.confirm(seen)),
        () => refusal(ann, Server.moves.take_back(seen)),
      ),
    )

    phase = fixture.details().summary.phase
    starts = landlord.send(Server.standings.of_season(1)).players.map(player => player.start)
    if confirming == "" {
      expect taking_back == is_final and phase is :confirmed
      expect fixture.left() == (0, 101) and starts == [131, 86, 101]
    } else {
      expect confirming == moved_on and taking_back == "" and phase is :playing
      expect fixture.left() == (101, 101) and starts == [101, 101, 101]
    }
  })
}

test "if a confirmation and new limits come together, both starts move by the limits that stand" {
  play(() => {
    (landlord, ann, bo) = (open_season(), regular("Ann"), regular("Bo"))
    seen = game_after(ann, bo, [101]).seen()
    tighter = Limits { ..test_limits, longest: 121, loss_step: 5 }
    (confirming, changing) = simulate(
      only: [],
      () => tasks.all(
        () => refusal(bo, Server.moves.confirm(seen)),
        () => change_winter(landlord, test_limits, tighter),
      ),
    )

    expect confirming == ""
    (limits, starts) =
      (landlord.send(Server.seasons.plan()).terms.limits, challenged(ann, bo).left())
    if changing == "" {
      expect limits == tighter and starts == (121, 96)
    } else {
      expect changing.starts_with("Someone's start is already outside those limits.")
      expect limits == test_limits and starts == (131, 86)
    }
  })
}

test "if a winning turn crosses with the opponent's call-off, only one of them counts" {
  play(() => {
    (_, ann, is_landlord) = (open_season(), regular("Ann"), each(false, true))
    bo = if is_landlord { landlord_called("Bo") } else { regular("Bo") }
    fixture = game_after(ann, bo, [])
    seen = fixture.seen()
    if not is_landlord { ann.send(Server.moves.ask_to_stop(seen)) }
    (throwing, stopping) = simulate(
      only: [],
      () => tasks.all(
        () => refusal(ann, Server.moves.throw(seen, 101)),
        () => refusal(bo, Server.moves.call_off(seen)),
      ),
    )

    phase = fixture.details().summary.phase
    if throwing == "" {
      expect stopping == moved_on and phase is :won and fixture.left() == (0, 101)
    } else {
      expect throwing == "This game has been called off." and stopping == ""
      expect phase is :called_off and fixture.left() == (101, 101)
    }
  })
}

test "if three people challenge each other at once, there's one game" {
  play(() => {
    _ = open_season()
    players = ["Ann", "Bo", "Cy"].map(name => regular(name))
    challenges = players.map(player => Server.moves.challenge(id_of(player), :home))
    replies = simulate(
      only: [],
      () => tasks.map_index(3, i => players[i].post_call(challenges[(i + 1) % 3])),
    )
    expect replies.count(reply => reply.status() == 200) == 1
    expect replies.count(reply => reply.contains("already in a game")) == 2
  })
}

test "if a challenge and the season's end come together, one of them is refused" {
  play(() => {
    (landlord, ann, bo_id) = (open_season(), regular("Ann"), id_of(regular("Bo")))
    (ending, challenging) = simulate(
      only: [],
      () => tasks.all(
        () => landlord.post_call(Server.seasons.end(1)),
        () => ann.post_call(Server.moves.challenge(bo_id, :home)),
      ),
    )
    expect [ending.status(), challenging.status()].sorted() == [200, 400]
  })
}

test "a turn that's sent again after a restart is accepted, and counts once" {
  play(() => {
    (_, ann, bo) = (open_season(), regular("Ann"), regular("Bo"))
    fixture = game_after(ann, bo, [])
    (phone, turn) =
      (ann.with_header("idempotency-key", "turn"), Server.moves.throw(fixture.seen(), 26))
    phone.send(turn)
    kill()
    start([])
    phone.send(turn)
    expect fixture.left() == (75, 101)
  })
}

test "a confirmation moves both starts once, even if the server crashes or its disk fails" {
  play(() => {
    (_, ann, bo) = (open_season(), regular("Ann"), regular("Bo"))
    confirming = Server.moves.confirm(game_after(ann, bo, [101]).seen())
    phone = bo.with_header("idempotency-key", "confirm")
    _ = simulate(() => phone.post_call(confirming))
    phone.send(confirming)
    expect challenged(ann, bo).left() == (131, 86)
  })
}
