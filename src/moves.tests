// These scenes call the server directly, as anyone could.
import server/scenarios
import ./helpers {
  beat, challenged, change_winter, double_limits, game_after, joined, landlord_called, open_season,
  refusal, regular, test_limits,
}
import ./main { play }

with scenarios

test "a game is played to zero, and the next begins from the moved starts" {
  play(() => {
    (_, ann, bo) = (open_season(), regular("Ann"), regular("Bo"))
    fixture = game_after(ann, bo, [60, 26, 42, 75])
    expect fixture.left() == (41, 0)
    expect refusal(ann, Server.moves.throw(fixture.seen(), 41)) == "This game has been won."
    ann.send(Server.moves.confirm(fixture.seen()))
    expect challenged(ann, bo).left() == (86, 131)
  })
}

test "starts stop at the landlord's limits" {
  play(() => {
    (_, ann, bo) = (open_season(), regular("Ann"), regular("Bo"))
    for _ in 0..3 { beat(ann, bo) }
    expect challenged(ann, bo).left() == (151, 81)
  })
}

test "a challenge needs a season, and two regulars who are both free" {
  play(() => {
    (ann, bo, cy) = (regular("Ann"), regular("Bo"), regular("Cy"))
    expect challenged(ann, bo) fails e and e.message.starts_with("No season is running.")
    _ = open_season()
    expect challenged(ann, ann) fails e and e.message == "You can't play against yourself."
    expect challenged(ann, joined("Di")) fails e and e.message == "Only regulars can play."

    // Ann has won, but can't play again on her old start while that waits to be confirmed.
    _ = game_after(ann, bo, [101])
    expect challenged(ann, cy) fails e and e.message.starts_with("You're already in a game.")
    expect challenged(cy, bo) fails e and e.message == "Bo is already in a game."
  })
}

test "nobody throws until the person challenged accepts, and they can decline" {
  play(() => {
    (_, ann, bo) = (open_season(), regular("Ann"), regular("Bo"))
    seen = challenged(ann, bo).seen()
    expect refusal(ann, Server.moves.throw(seen, 60)) == "This challenge hasn't been accepted yet."
    expect refusal(ann, Server.moves.accept(seen)).starts_with("Only the person who was challenged")
    bo.send(Server.moves.call_off(seen))
    expect refusal(bo, Server.moves.accept(seen)) == "This game has been called off."
    expect challenged(bo, ann).left() == (101, 101)
  })
}

test "nobody enters a turn that isn't theirs, or one that three darts can't score" {
  play(() => {
    (landlord, ann, bo, cy) = (open_season(), regular("Ann"), regular("Bo"), regular("Cy"))
    fixture = game_after(ann, bo, [60])
    turn = Server.moves.throw(fixture.seen(), 41)
    expect refusal(ann, turn) == "It isn't your turn."
    expect refusal(landlord, turn) == "It isn't your turn."
    expect refusal(cy, turn) == "You aren't playing in this game."
    for total in [-1, 179, 181] {
      body = "\{\"seen\":\{\"id\":\"{fixture.id}\",\"revision\":2},\"total\":{total}}"
      expect bo.post("/_calls/moves/throw", body).contains("Three darts can't score that.")
    }

    expect fixture.left() == (41, 101)
  })
}

test "only the latest turn is taken back, by its thrower or the landlord" {
  play(() => {
    (landlord, ann, bo) = (open_season(), regular("Ann"), regular("Bo"))
    fixture = game_after(ann, bo, [60, 45])
    expect refusal(ann, Server.moves.take_back(fixture.seen())).starts_with("Only the latest turn")
    bo.send(Server.moves.take_back(fixture.seen()))
    expect fixture.left() == (41, 101)

    second = game_after(regular("Cy"), regular("Di"), [60])
    landlord.send(Server.moves.take_back(second.seen()))
    expect second.left() == (101, 101)
    expect refusal(second.home, Server.moves.take_back(second.seen()))
      == "There's no turn to take back."
  })
}

test "taking back a turn doesn't reopen the one before it" {
  play(() => {
    (landlord, ann, bo) = (open_season(), regular("Ann"), regular("Bo"))
    fixture = game_after(ann, bo, [60, 45])
    bo.send(Server.moves.take_back(fixture.seen()))
    stands = "The latest turn has already been taken back, and those before it stand."
    expect refusal(ann, Server.moves.take_back(fixture.seen())) == stands

    // Bo can still correct his own turn again, and that doesn't reopen Ann's either.
    bo.send(Server.moves.throw(fixture.seen(), 54))
    bo.send(Server.moves.take_back(fixture.seen()))
    ann.send(Server.moves.ask_to_stop(fixture.seen()))
    expect refusal(landlord, Server.moves.take_back(fixture.seen())) == stands
    expect fixture.left() == (41, 101)
  })
}

test "the winner can't confirm a game, but the landlord can, and then it's final" {
  play(() => {
    (landlord, ann, bo) = (open_season(), regular("Ann"), regular("Bo"))
    fixture = game_after(ann, bo, [100, 0])
    expect refusal(landlord, Server.moves.confirm(fixture.seen()))
      == "Nobody has won this game yet."
    ann.send(Server.moves.throw(fixture.seen(), 1))
    confirming = Server.moves.confirm(fixture.seen())
    expect refusal(ann, confirming) == "Only the loser or the landlord can confirm a game."
    expect refusal(regular("Cy"), confirming) == "You aren't playing in this game."
    landlord.send(confirming)

    is_final = "This game has already been confirmed."
    expect refusal(bo, confirming) == is_final
    expect refusal(ann, Server.moves.take_back(fixture.seen())) == is_final
    expect refusal(landlord, Server.moves.call_off(fixture.seen())) == is_final
    expect challenged(ann, bo).left() == (131, 86)
  })
}

test "the loser can't call a game off alone, and one that's called off moves no start" {
  play(() => {
    (_, ann, bo) = (open_season(), regular("Ann"), regular("Bo"))
    seen = game_after(ann, bo, [101]).seen()
    expect refusal(bo, Server.moves.call_off(seen)).starts_with("It takes both players")
    bo.send(Server.moves.ask_to_stop(seen))
    expect refusal(bo, Server.moves.call_off(seen)).starts_with("It takes both players")
    ann.send(Server.moves.call_off(seen))
    expect challenged(ann, bo).left() == (101, 101)
  })
}

test "a request to stop lapses at the next turn, so it can't be used to wipe out a later win" {
  play(() => {
    (_, ann, bo) = (open_season(), regular("Ann"), regular("Bo"))
    fixture = game_after(ann, bo, [])
    ann.send(Server.moves.ask_to_stop(fixture.seen()))
    ann.send(Server.moves.throw(fixture.seen(), 101))
    expect refusal(bo, Server.moves.call_off(fixture.seen())).starts_with("It takes both players")
  })
}

test "a request to stop lapses at a take-back, and a late copy doesn't revive it" {
  play(() => {
    (_, ann, bo) = (open_season(), regular("Ann"), regular("Bo"))
    fixture = game_after(ann, bo, [60, 100])
    asking = Server.moves.ask_to_stop(fixture.seen())
    ann.send(asking)
    bo.send(Server.moves.take_back(fixture.seen()))
    expect refusal(ann, asking).starts_with("The game had moved on")
    expect refusal(bo, Server.moves.call_off(fixture.seen())).starts_with("It takes both players")
  })
}

// ## A landlord who plays

const not_yours = "Only the latest turn can be taken back, and that isn't yours."

const has_lost =
  "You've lost this game, so it takes both players or another landlord to call it off."

test "a landlord who has lost can't take back the winning turn, or call the game off" {
  play(() => {
    (_, lee, ann) = (open_season(), landlord_called("Lee"), regular("Ann"))
    seen = game_after(ann, lee, [101]).seen()
    expect refusal(lee, Server.moves.take_back(seen)) == not_yours
    expect refusal(lee, Server.moves.call_off(seen)) == has_lost
    lee.send(Server.moves.confirm(seen))
    expect challenged(ann, lee).left() == (131, 86)
  })
}

test "a landlord takes back only their own turn, but can close a game that they haven't lost" {
  play(() => {
    (_, lee, ann) = (open_season(), landlord_called("Lee"), regular("Ann"))
    fixture = game_after(ann, lee, [60])
    expect refusal(lee, Server.moves.take_back(fixture.seen())) == not_yours
    lee.send(Server.moves.throw(fixture.seen(), 45))
    lee.send(Server.moves.take_back(fixture.seen()))
    lee.send(Server.moves.throw(fixture.seen(), 101))
    lee.send(Server.moves.confirm(fixture.seen()))

    next = game_after(ann, lee, [60])
    expect next.left() == (86 - 60, 131)
    lee.send(Server.moves.call_off(next.seen()))
    expect challenged(ann, lee).left() == (86, 131)
  })
}

test "a landlord's loss is called off if one player asks and the other agrees" {
  play(() => {
    (_, lee, ann) = (open_season(), landlord_called("Lee"), regular("Ann"))
    seen = game_after(ann, lee, [101]).seen()
    (asker, other, reason) = each(
      (lee, ann, has_lost),
      (ann, lee, "It takes both players or the landlord to call a game off."),
    )
    asker.send(Server.moves.ask_to_stop(seen))
    expect refusal(asker, Server.moves.call_off(seen)) == reason
    other.send(Server.moves.call_off(seen))
    expect challenged(ann, lee).left() == (101, 101)
  })
}

test "a landlord has every power in another landlord's game, unless they're playing in it" {
  play(() => {
    (_, ann) = (open_season(), regular("Ann"))
    (lee, mo) = (landlord_called("Lee"), landlord_called("Mo"))
    fixture = game_after(ann, lee, [101])
    mo.send(Server.moves.take_back(fixture.seen()))
    expect fixture.details().summary.thrower == :home and fixture.left() == (101, 101)
    ann.send(Server.moves.throw(fixture.seen(), 101))
    mo.send(Server.moves.call_off(fixture.seen()))

    seen = game_after(mo, lee, [101]).seen()
    expect refusal(lee, Server.moves.take_back(seen)) == not_yours
    expect refusal(lee, Server.moves.call_off(seen)) == has_lost
    mo.send(Server.moves.confirm(seen))
    expect challenged(mo, lee).left() == (131, 86)
  })
}

// ## Finishing on a double

test "an impossible, missing or early double is refused, and changes nothing" {
  play(() => {
    (_, ann, bo) = (open_season(limits: double_limits), regular("Ann"), regular("Bo"))
    first = game_after(ann, bo, [])
    expect first.try_throw(101, :hit(:bed(20))) == ""
    bo.send(Server.moves.confirm(first.seen()))

    fixture = game_after(ann, bo, [])
    before = fixture.details()
    expect fixture.try_throw(131, :hit(:bed(1))) == "Three darts can't score 131 and end on D1."
    expect fixture.try_throw(131)
      == "Say which double your last dart hit, or that there was no double."
    expect fixture.try_throw(each(60, 130, 140), :hit(:bed(20)))
      == "Only a turn that reaches exactly zero can have a double."
    for bed in [0, 21, 25] {
      seen = "\{\"id\":\"{fixture.id}\",\"revision\":1}"
      body = "\{\"seen\":{seen},\"total\":131,\"answer\":\{\"hit\":\{\"bed\":{bed}}}}"
      expect ann.post("/_calls/moves/throw", body)
        .contains("The doubles are D1 to D20, and the Bull.")
    }

    expect fixture.details() == before
    expect before.summary.thrower == :home and fixture.left() == (131, 86)
    expect fixture.try_throw(131, :hit(:bed(16))) == "" and fixture.left() == (0, 86)
  })
}

test "a new finish applies to later challenges, and to no game that's open" {
  play(() => {
    (lee, ann, bo) = (open_season(), regular("Ann"), regular("Bo"))
    earlier = challenged(ann, bo)
    expect change_winter(lee, test_limits, double_limits) == ""
    bo.send(Server.moves.accept(earlier.seen()))
    later = game_after(regular("Cy"), regular("Di"), [100])
    expect earlier.try_throw(100) == ""
    expect earlier.left() == (1, 101) and later.left() == (101, 101)

    expect change_winter(lee, double_limits, test_limits) == ""
    expect later.try_throw(100) == "" and later.left() == (101, 101)
    expect later.details().chalk.away.map(line => (line.total, line.is_bust)) == [(100, true)]
  })
}

test "a copy of a winning turn counts for nothing, even if it names another double" {
  play(() => {
    (_, ann, bo) = (open_season(limits: double_limits), regular("Ann"), regular("Bo"))
    fixture = game_after(ann, bo, [])
    seen = fixture.seen()
    turn = Server.moves.throw(seen, 101, :hit(:bed(20)))
    ann.send(turn)
    expect refusal(ann, Server.moves.throw(seen, 101, :hit(:bull)))
      .starts_with("The game had moved on")
    expect fixture.details().latest?.double == :bed(20)

    ann.send(Server.moves.take_back(fixture.seen()))
    expect refusal(ann, turn).starts_with("The game had moved on")
    expect fixture.details().latest is none and fixture.left() == (101, 101)
  })
}
