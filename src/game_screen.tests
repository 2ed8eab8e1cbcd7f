// A game's screen, as each of the people around it sees it. keypad.tests has entering turns.
import calls { Seen }
import test_tabs { BrowserTab, css }
import server/scenarios { becomes_true, wait }
import ../share/sides { Pair, Side }
import ./account
import ./games
import ./handicap { Limits }
import ./helpers {
  beat, challenged, double_limits, game_after, id_of, landlord_called, member, open_season, regular,
  signed_in, test_limits,
}
import ./main { play }
import ./moves
import ./people
import ./roles { Role }
import ./screen_helpers { enter, watch }
import ./seasons

with scenarios, test_tabs

fn buttons(tab: BrowserTab) -> List<Text> { tab.texts(css(".controls button:not(form *)")) }

test "the chalkboard shows what's left, whose throw it is and every turn" {
  play(() => {
    (_, ann, bo) = (open_season(), regular("Ann"), regular("Bo"))
    beat(ann, bo)
    fixture = game_after(ann, bo, [60, 26, 100])
    tab = watch(regular("Cy"), fixture)
    expect tab.texts(css(".side"))
      == ["Ann 71 from 131 · bust Out with T20, 11", "Bo 60 from 86 · last 26 Out with 20, 20, 20"]
    expect tab.texts(css("ol.home li")) == ["60 leaves 71", "100 bust 71"]
    expect tab.texts(css("ol.away li")) == ["26 leaves 60"]
    expect tab.is_visible("Bo to throw") and tab.texts(css(".lit h2")) == ["Bo"]
    expect buttons(tab).is_empty()

    bo.send(Server.moves.throw(fixture.seen(), 45))
    expect becomes_true(1s, () => tab.texts(css(".left")) == ["71", "15"])
    expect tab.is_visible("Ann to throw")
  })
}

test "a challenge is accepted or declined, and the challenger sees which" {
  play(() => {
    (_, ann, bo) = (open_season(), regular("Ann"), regular("Bo"))
    fixture = challenged(ann, bo)
    (anns, bos) = (watch(ann, fixture), watch(bo, fixture))
    expect anns.is_visible("Waiting for Bo to accept")
      and buttons(anns) == ["Withdraw the challenge"]
    expect bos.is_visible("Ann has challenged you") and bos.is_visible("Ann will throw first.")
    (answer, news) =
      each(("Game on", "Your throw"), ("Not now", "Bo called it off, so no starts moved."))
    bos.click(answer)
    expect becomes_true(1s, () => anns.is_visible(news))
  })
}

test "a player takes back their turn, and their opponent is told" {
  play(() => {
    (landlord, ann, bo) = (open_season(), regular("Ann"), regular("Bo"))
    fixture = game_after(ann, bo, [60, 45])
    (anns, bos) = (watch(ann, fixture), watch(bo, fixture))
    expect buttons(anns) == ["Ask to stop"]
    expect buttons(watch(landlord, fixture)) == ["Take back Bo's 45", "Call it off"]
    bos.click("Take back my 45")
    expect becomes_true(1s, () => anns.is_visible("Bo's 45 was taken back."))
    expect anns.texts(css(".left")) == ["41", "101"] and bos.is_visible("Your throw")
    expect buttons(anns) == ["Ask to stop"]
  })
}

test "the loser sees where the starts will go, and confirms" {
  play(() => {
    (_, ann, bo) = (open_season(), regular("Ann"), regular("Bo"))
    fixture = game_after(ann, bo, [60, 101])
    (anns, bos) = (watch(ann, fixture), watch(bo, fixture))
    expect bos.is_visible("You won") and buttons(bos) == ["Take back my 101", "Ask to stop"]
    expect bos.is_visible("The starts move once Ann or any landlord confirms it.")
    expect anns.texts(css(".next-starts li")) == ["Ann 101 → 86", "Bo 101 → 131"]
    anns.click("Confirm the result")
    expect becomes_true(1s, () => bos.is_visible("Confirmed by Ann."))
    expect bos.texts(css(".next-starts li")) == ["Ann 101 → 86", "Bo 101 → 131"]
    expect buttons(bos) == ["Rematch"]
  })
}

test "a start that's already at its limit is shown as staying there" {
  play(() => {
    (_, ann, bo) = (open_season(), regular("Ann"), regular("Bo"))
    for _ in 0..2 { beat(ann, bo) }
    tab = watch(bo, game_after(ann, bo, [151]))
    expect tab.texts(css(".next-starts li"))
      == ["Ann stays on the limit, 151", "Bo stays on the limit, 81"]
  })
}

test "one player asks to stop, and the other agrees" {
  play(() => {
    (_, ann, bo) = (open_season(), regular("Ann"), regular("Bo"))
    fixture = game_after(ann, bo, [101])
    (anns, bos) = (watch(ann, fixture), watch(bo, fixture))
    bos.click("Ask to stop")
    wait(2s)
    expect anns.is_visible("Bo asked to call this game off.")
    anns.click("Call it off")
    anns.click("Yes, call it off")
    expect becomes_true(1s, () => bos.is_visible("Called off"))
    expect bos.count(css(".next-starts")) == 0
  })
}

test "a landlord who has lost is offered just a loser's moves" {
  play(() => {
    (_, lee, ann) = (open_season(), landlord_called("Lee"), regular("Ann"))
    fixture = game_after(ann, lee, [101])
    lees = watch(lee, fixture)
    expect buttons(lees) == ["Confirm the result", "Ask to stop"]
    (asker, offered) = if each(true, false) {
      (lee, "Confirm the result")
    } else {
      (ann, "Confirm the result, Call it off")
    }

    watch(asker, fixture).click("Ask to stop")
    expect becomes_true(2s, () => buttons(lees).join(", ") == offered)
  })
}

test "a landlord who hasn't lost is offered a call-off, and only their own take-back" {
  play(() => {
    (_, lee, ann) = (open_season(), landlord_called("Lee"), regular("Ann"))
    lees = watch(lee, game_after(ann, lee, [60]))
    expect buttons(lees) == ["Call it off"]
    enter(lees, 101)
    expect buttons(lees) == ["Confirm the result", "Take back my 101", "Call it off"]
  })
}

test "a won game's hints name just those who can confirm it or take it back, whoever is playing" {
  play(() => {
    (winner_role, loser_role) =
      (each(Role.regular, Role.landlord), each(Role.regular, Role.landlord))
    (landlord, ann, bo) = (open_season(), member("Ann", winner_role), member("Bo", loser_role))
    fixture = game_after(ann, bo, [101])
    (anns, bos) = (watch(ann, fixture), watch(bo, fixture))
    tabs = [anns, bos, watch(landlord, fixture)]

    expect bos.is_visible(
      "If it's wrong, the winner or a landlord who isn't playing can take the last turn back."
    )
    expect tabs.map(tab => tab.has_text(css(".controls"), "Take back")) == [true, false, true]

    expect tabs.all(tab => tab.is_visible("The starts move once Bo or any landlord confirms it."))
    expect tabs.map(tab => tab.is_visible("Confirm the result"))
      == [winner_role is :landlord, true, true]
  })
}

test "a rematch is from the new starts, and the loser throws first" {
  play(() => {
    (_, ann, bo) = (open_season(), regular("Ann"), regular("Bo"))
    fixture = game_after(ann, bo, [101])
    bo.send(Server.moves.confirm(fixture.seen()))
    (anns, bos) = (watch(ann, fixture), watch(bo, fixture))
    (asker, asked) = if each(true, false) { (anns, bos) } else { (bos, anns) }
    asker.click("Rematch")
    wait(2s)
    asked.click("On to your next game")
    asked.click("Game on")
    expect becomes_true(1s, () => bos.is_visible("Your throw"))
    expect bos.texts(css(".lit .left")) == ["86"]
  })
}

test "Rematch goes while the opponent is busy or barred, and between seasons" {
  play(() => {
    (landlord, ann, bo) = (open_season(), regular("Ann"), regular("Bo"))
    bo_id = id_of(bo)
    fixture = game_after(ann, bo, [101])
    bo.send(Server.moves.confirm(fixture.seen()))
    (anns, bos) = (watch(ann, fixture), watch(bo, fixture))
    expect offers_rematch(anns) and offers_rematch(bos)

    other = challenged(bo, regular("Cy"))
    expect not offers_rematch(anns)
    bo.send(Server.moves.call_off(other.seen()))
    expect offers_rematch(anns)

    bos.close()
    landlord.send(Server.people.set_disabled(bo_id, true))
    expect not offers_rematch(anns)
    landlord.send(Server.people.set_disabled(bo_id, false))

    landlord.send(Server.seasons.end(1))
    bos_again = watch(signed_in("Bo"), fixture)
    expect not offers_rematch(anns) and not offers_rematch(bos_again)
    _ = open_season("Spring")
    expect offers_rematch(anns) and offers_rematch(bos_again)
  })
}

fn offers_rematch(tab: BrowserTab) -> Bool {
  wait(2s)
  tab.is_visible("Rematch")
}

// What can happen to two players after their game.
type Event =
  | plays_another(Side)
  | leaves_game(Side)
  | bar(Bool)
  | new_role(Role)
  | end_season
  | new_season

type Events = List<Event> where it.size <= 5

test "Rematch is offered just if that challenge would be accepted" (
  events: Events,
  is_challenger: Bool,
) {
  set_time_limit(5m)
  play(() => {
    (landlord, ann, bo) = (open_season(), regular("Ann"), regular("Bo"))
    bo_id = id_of(bo)
    players = if is_challenger {
      Pair { home: ann, away: bo }
    } else {
      Pair { home: bo, away: ann }
    }

    fixture = game_after(players.home, players.away, [101])
    landlord.send(Server.moves.confirm(fixture.seen()))
    tab = watch(ann, fixture)

    for event in events {
      // An event that's refused, such as ending the season during a game, just doesn't happen.
      {
        match event {
          :plays_another(side) => _ = challenged(players.get(side), landlord)
          :leaves_game(side) => {
            id = players.get(side).send(Server.account.me()).game_id else continue
            landlord.send(
              Server.moves.call_off(Seen.of(landlord.send(Server.games.details(id)).stamp))
            )
          }
          :bar(is_barred) => landlord.send(Server.people.set_disabled(bo_id, is_barred))
          :new_role(role) => landlord.send(Server.people.set_role(bo_id, role))
          :end_season => {
            number = landlord.send(Server.seasons.plan()).running else continue
            landlord.send(Server.seasons.end(number))
          }
          :new_season => _ = open_season()
        }
      } catch error {
        expect error.kind is :invalid | :forbidden | :signed_out
      }
    }

    is_offered = offers_rematch(tab)
    expect is_offered == (ann.post_call(Server.moves.challenge(bo_id, :home)).status() == 200)
  })
}

// ## Finishing on a double

test "each player is shown a way out that suits their own finish" {
  play(() => {
    limits = Limits { ..test_limits, finish: :double_from(131) }
    (_, ann, bo) = (open_season(limits: limits), regular("Ann"), regular("Bo"))
    beat(ann, bo)
    tab = watch(bo, game_after(ann, bo, [91, 46]))
    expect tab.texts(css(".way-out")) == ["Out with D20", "Out with 20, 20"]
  })
}

test "a game's screen says who needs a double, before the challenge is accepted too" {
  play(() => {
    limits = Limits { ..test_limits, finish: :double_from(131) }
    (_, ann, bo) = (open_season(limits: limits), regular("Ann"), regular("Bo"))
    beat(ann, bo)
    tab = watch(ann, challenged(bo, ann))
    expect tab.texts(css(".side")) == ["Bo 86 from 86", "Ann 131 from 131 Double to finish"]
    tab.click("Game on")
    expect tab.texts(css(".needs")) == ["", "Double to finish"]
  })
}

test "the game's screen says why each turn was bust, and remarks on the latest" {
  play(() => {
    limits = Limits { ..double_limits, opening: 159, longest: 170 }
    (_, ann, bo) = (open_season(limits: limits), regular("Ann"), regular("Bo"))
    fixture = game_after(ann, bo, [159, 119, 158, 41, 60])
    expect fixture.try_throw(40, :no_double) == ""
    tab = watch(ann, fixture)
    expect tab.texts(css("ol.home li"))
      == ["159 bust 159 it can't end on a double", "158 bust 159 it would leave 1", "60 leaves 99"]
    expect tab.texts(css("ol.away li"))
      == ["119 leaves 40", "41 bust 40 it would go below zero", "40 bust 40 no double"]
    expect tab.texts(css(".controls [role=status] p")) == ["Bo's 40 was bust: no double."]

    enter(tab, 0)
    expect tab.count(css(".controls [role=status] p")) == 0
  })
}

test "the winning double is shown to the loser before they confirm, and afterward" {
  play(() => {
    (_, ann, bo) = (open_season(limits: double_limits), regular("Ann"), regular("Bo"))
    fixture = game_after(ann, bo, [])
    expect fixture.try_throw(101, :hit(:bull)) == ""
    tab = watch(bo, fixture)
    expect tab.texts(css(".way-out")) == ["Won on Bull", ""]
    tab.click("Confirm the result")
    expect tab.texts(css(".way-out")) == ["Won on Bull", ""]
  })
}
