// Whole games that finish on a double, played on each player's screen. test/before_doubles.py has
// one that began before there were finishes.
import test_tabs { BrowserTab, css }
import server/scenarios { TestClient, wait }
import ./handicap { Limits }
import ./helpers { double_limits, Fixture, game_after, open_season, refusal, regular }
import ./main { play }
import ./moves
import ./screen_helpers { enter, rows, watch }

with scenarios, test_tabs

// A game, with the screen of whoever challenged and of their opponent.
fn begin(home: TestClient, away: TestClient) -> (Fixture, BrowserTab, BrowserTab) {
  fixture = game_after(home, away, [])
  (fixture, watch(home, fixture), watch(away, fixture))
}

// Enters the total. There are no answers if the player isn't asked about a double.
fn answers_offered(tab: BrowserTab, total: Int) -> List<Text> {
  enter(tab, total)
  wait(2s)
  tab.texts(css(".hit, .no-double"))
}

fn throw(tab: BrowserTab, total: Int, answer: Str? = none) {
  expect answers_offered(tab, total).is_empty() == (answer is none)
  if answer is some(label) { tap(tab, label) }
}

fn tap(tab: BrowserTab, label: Str) {
  tab.click(label)
  wait(2s)
}

fn latest_finish(person: TestClient) -> Text {
  person.open_tab("/seasons/1?show=results").texts(css("tbody td:nth-child(6)"))[0]
}

fn best_finish_of_leader(person: TestClient) -> Text {
  person.open_tab("/seasons/1").texts(css("tbody td:last-child"))[0]
}

test "busts on 1 and without a double pass play on, and count as nothing" {
  play(() => {
    (_, ann, bo) = (open_season(limits: double_limits), regular("Ann"), regular("Bo"))
    (_, anns, bos) = begin(ann, bo)
    throw(anns, 61)
    expect anns.is_visible("Out with D20")
    throw(bos, 100)
    expect bos.texts(css(".left")) == ["40", "101"]
    throw(anns, 39)
    throw(bos, 60)
    throw(anns, 40, "No double")
    throw(bos, 42)
    throw(anns, 8)
    throw(bos, 0)
    throw(anns, 32, "D16")
    expect bos.texts(css("ol.home li")) == [
      "61 leaves 40",
      "39 bust 40 it would leave 1",
      "40 bust 40 no double",
      "8 leaves 32",
      "32 leaves 0",
    ]
    expect bos.texts(css("ol.away li")) == [
      "100 bust 101 it would leave 1",
      "60 leaves 41",
      "42 bust 41 it would go below zero",
      "0 leaves 41",
    ]
    expect bos.is_visible("Won on D16")
    tap(bos, "Confirm the result")

    expect rows(bo.open_tab("/seasons/1"))[..2]
      == ["Ann|1|131|1|1|0|20.2|61|32", "Bo|2|86|1|0|1|15.0|60|"]
    expect latest_finish(bo) == "32 on D16"
  })
}

test "an impossible double isn't offered, and a finish counts once it's confirmed" {
  play(() => {
    (_, ann, bo) = (open_season(limits: double_limits), regular("Ann"), regular("Bo"))
    (_, anns, bos) = begin(ann, bo)
    throw(anns, 101, "D20")
    tap(bos, "Confirm the result")

    (_, anns_next, bos_next) = begin(ann, bo)
    expect answers_offered(anns_next, 131).join(" ")
      == "D7 D10 D12 D13 D15 D16 D17 D18 D19 D20 Bull No double"
    tap(anns_next, "D16")
    expect anns_next.is_visible("You won") and best_finish_of_leader(ann) == "101"
    tap(bos_next, "Confirm the result")
    expect best_finish_of_leader(ann) == "131"
  })
}

test "159 has no way out and asks nothing, and 170 has only the Bull" {
  play(() => {
    limits = Limits { ..double_limits, opening: 159, longest: 170 }
    (_, ann, bo) = (open_season(limits: limits), regular("Ann"), regular("Bo"))
    (_, anns, bos) = begin(ann, bo)
    expect anns.texts(css(".way-out")) == ["", ""]
    throw(anns, 159)
    expect anns.is_visible("Ann's 159 was bust: it can't end on a double.")
    throw(bos, 59)
    expect bos.texts(css(".way-out")) == ["", "Out with T20, D20"]
    throw(anns, 119)
    throw(bos, 100, "Bull")
    tap(anns, "Confirm the result")

    (next, bos_next, _) = begin(bo, ann)
    expect next.left() == (170, 144) and bos_next.is_visible("Out with T20, T20, Bull")
    expect answers_offered(bos_next, 170) == ["Bull", "No double"]
  })
}

test "only those on a long enough start need a double, game by game" {
  play(() => {
    limits = Limits { ..double_limits, finish: :double_from(131) }
    (_, ann, bo) = (open_season(limits: limits), regular("Ann"), regular("Bo"))
    (first, anns, bos) = begin(ann, bo)
    expect anns.texts(css(".needs")) == ["", ""]
    throw(anns, 100)
    throw(bos, 0)
    expect first.left() == (1, 101)
    throw(anns, 1)
    tap(bos, "Confirm the result")

    (second, anns_next, bos_next) = begin(ann, bo)
    expect anns_next.texts(css(".needs")) == ["Double to finish", ""]
    throw(anns_next, 130)
    expect second.try_throw(86, :hit(:bed(20))) == "You don't need a double in this game."
    throw(bos_next, 85)
    expect second.left() == (131, 1)
    throw(anns_next, 0)
    throw(bos_next, 1)
    tap(anns_next, "Confirm the result")

    (third, anns_last, _) = begin(ann, bo)
    expect third.left() == (116, 116) and anns_last.texts(css(".needs")) == ["", ""]
  })
}

test "a total and its answer are taken back together" {
  play(() => {
    (_, ann, bo) = (open_season(limits: double_limits), regular("Ann"), regular("Bo"))
    (fixture, anns, bos) = begin(ann, bo)
    seen = fixture.seen()
    throw(anns, 101, "D20")
    expect refusal(ann, Server.moves.throw(seen, 101, :hit(:bull))) != ""
    wait(2s)
    expect bos.is_visible("Won on D20")

    tap(anns, "Take back my 101")
    expect refusal(ann, Server.moves.throw(seen, 101, :hit(:bed(20)))) != ""
    wait(2s)
    expect anns.is_visible("Your throw") and anns.texts(css(".left")) == ["101", "101"]
    expect not anns.screen().contains("D20") and not bos.screen().contains("D20")

    throw(anns, 101, "No double")
    expect anns.is_visible("Ann's 101 was bust: no double.")
    tap(anns, "Take back my 101")
    throw(anns, 101, "Bull")
    tap(bos, "Confirm the result")
    expect latest_finish(bo) == "101 on Bull"
  })
}

test "a start of 2 needs a double, and a start of 1 doesn't" {
  play(() => {
    limits = Limits { ..double_limits, shortest: 1, opening: 2 }
    (_, ann, bo) = (open_season(limits: limits), regular("Ann"), regular("Bo"))
    (_, anns, bos) = begin(ann, bo)
    throw(anns, 1)
    expect anns.is_visible("Ann's 1 was bust: it would leave 1.")
    throw(bos, 2, "D1")
    tap(anns, "Confirm the result")

    (next, anns_next, _) = begin(ann, bo)
    expect next.left() == (1, 32) and anns_next.texts(css(".needs")) == ["", "Double to finish"]
    throw(anns_next, 1)
    expect anns_next.is_visible("You won")
  })
}
