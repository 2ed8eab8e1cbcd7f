// A game's screen, as each of the people around it sees it.
import test_tabs { BrowserTab, css }
import server/scenarios { becomes_true, TestClient, wait }
import ./helpers { beat, challenged, Fixture, game_after, open_season, regular }
import ./main { play }
import ./moves

with scenarios, test_tabs

fn watch(person: TestClient, fixture: Fixture) -> BrowserTab {
  person.open_tab("/games/{fixture.id}")
}

fn buttons(tab: BrowserTab) -> List<Text> { tab.texts(css(".controls button:not(form *)")) }

test "the chalkboard shows what's left, whose throw it is and every turn" {
  play(() => {
    (_, ann, bo) = (open_season(), regular("Ann"), regular("Bo"))
    beat(ann, bo)
    fixture = game_after(ann, bo, [60, 26, 100])
    tab = watch(regular("Cy"), fixture)
    expect tab.texts(css(".side")) == ["Ann 71 from 131 · bust", "Bo 60 from 86 · last 26"]
    expect tab.texts(css("ol.home li")) == ["60 leaves 71", "100 bust 71"]
    expect tab.texts(css("ol.away li")) == ["26 leaves 60"]
    expect tab.is_visible("Bo to throw") and tab.texts(css(".lit h2")) == ["Bo"]
    expect buttons(tab).is_empty()

    bo.send(Server.moves.throw(fixture.seen(), 45))
    expect becomes_true(1s, () => tab.texts(css(".left")) == ["71", "15"])
    expect tab.is_visible("Ann to throw")
  })
}

test "a challenge is accepted or declined, and the challenger sees which" {
  play(() => {
    (_, ann, bo) = (open_season(), regular("Ann"), regular("Bo"))
    fixture = challenged(ann, bo)
    (anns, bos) = (watch(ann, fixture), watch(bo, fixture))
    expect anns.is_visible("Waiting for Bo to accept")
      and buttons(anns) == ["Withdraw the challenge"]
    expect bos.is_visible("Ann has challenged you") and bos.is_visible("Ann will throw first.")
    (answer, news) =
      each(("Game on", "Your throw"), ("Not now", "Bo called it off, so no starts moved."))
    bos.click(answer)
    expect becomes_true(1s, () => anns.is_visible(news))
  })
}

test "a player takes back their turn, and their opponent is told" {
  play(() => {
    (landlord, ann, bo) = (open_season(), regular("Ann"), regular("Bo"))
    fixture = game_after(ann, bo, [60, 45])
    (anns, bos) = (watch(ann, fixture), watch(bo, fixture))
    expect buttons(anns) == ["Ask to stop"]
    expect buttons(watch(landlord, fixture)) == ["Take back Bo's 45", "Call it off"]
    bos.click("Take back my 45")
    expect becomes_true(1s, () => anns.is_visible("Bo's 45 was taken back."))
    expect anns.texts(css(".left")) == ["41", "101"] and bos.is_visible("Your throw")
  })
}

test "the loser sees where the starts will go, and confirms" {
  play(() => {
    (_, ann, bo) = (open_season(), regular("Ann"), regular("Bo"))
    fixture = game_after(ann, bo, [60, 101])
    (anns, bos) = (watch(ann, fixture), watch(bo, fixture))
    expect bos.is_visible("You won") and buttons(bos) == ["Take back my 101", "Ask to stop"]
    expect bos.is_visible("The starts move once Ann or the landlord confirms it.")
    expect anns.texts(css(".next-starts li")) == ["Ann 101 → 86", "Bo 101 → 131"]
    anns.click("Confirm the result")
    expect becomes_true(1s, () => bos.is_visible("Confirmed by Ann."))
    expect bos.texts(css(".next-starts li")) == ["Ann 101 → 86", "Bo 101 → 131"]
    expect buttons(bos).is_empty()
  })
}

test "one player asks to stop, and the other agrees" {
  play(() => {
    (_, ann, bo) = (open_season(), regular("Ann"), regular("Bo"))
    fixture = game_after(ann, bo, [101])
    (anns, bos) = (watch(ann, fixture), watch(bo, fixture))
    bos.click("Ask to stop")
    wait(2s)
    expect anns.is_visible("Bo asked to call this game off.")
    anns.click("Call it off")
    anns.click("Yes, call it off")
    expect becomes_true(1s, () => bos.is_visible("Called off"))
    expect bos.count(css(".next-starts")) == 0
  })
}
