// Entering a turn's total, and the double that it ended on.
import test_tabs { BrowserTab, css }
import server/scenarios { becomes_true, wait }
import ./handicap { Limits }
import ./helpers { double_limits, game_after, open_season, regular }
import ./main { play }
import ./moves
import ./screen_helpers { enter, watch }

with scenarios, test_tabs

fn press_keys(tab: BrowserTab, keys: [Str]) {
  for key in keys { tab.click(css("form button", text: key)) }
}

test "two players count down to zero, each on their own screen" {
  play(() => {
    (_, ann, bo) = (open_season(), regular("Ann"), regular("Bo"))
    fixture = game_after(ann, bo, [])
    (anns, bos) = (watch(ann, fixture), watch(bo, fixture))
    expect not bos.is_visible("Enter")
    enter(anns, 60)
    expect not anns.is_visible("Enter")
    for (tab, total) in [(bos, 0), (anns, 45), (bos, 85), (anns, 41)] {
      wait(1s)  // The last turn has to reach this screen.
      enter(tab, total)
    }

    expect anns.is_visible("You won") and anns.texts(css(".left")) == ["0", "16"]
    expect becomes_true(1s, () => bos.is_visible("Ann won")) and not bos.is_visible("Enter")
  })
}

test "the keypad says what a total would leave, and refuses one that can't be thrown" {
  play(() => {
    (_, ann, bo) = (open_season(), regular("Ann"), regular("Bo"))
    fixture = game_after(ann, bo, [26, 60, 5])
    tab = watch(bo, fixture)
    press_keys(tab, ["4"])
    expect tab.is_visible("Leaves 37")
    press_keys(tab, ["1"])
    expect tab.is_visible("Game shot!")
    press_keys(tab, ["45"])
    expect tab.is_visible("Bust, stays on 41")

    tab.click("Clear")
    tab.click("Enter")
    expect tab.is_visible("Enter the turn's total, or 0 for no score.")
    press_keys(tab, ["1", "7", "9", "Enter"])
    expect tab.is_visible("Three darts can't score 179.") and fixture.left() == (70, 41)
  })
}

test "a turn counts once, whatever the pub's wifi does" {
  play(() => {
    (_, ann, bo) = (open_season(), regular("Ann"), regular("Bo"))
    fixture = game_after(ann, bo, [])
    tab = watch(ann, fixture)
    tab.set_network(each(:lost_request(1), :lost_reply(1), :late_request(20s), :repeat(20s)))
    enter(tab, 26)
    wait(10s)
    bo.send(Server.moves.throw(fixture.seen(), 45))
    wait(45s)
    expect tab.texts(css(".left")) == ["75", "56"] and tab.value("Total for this turn") == ""
  })
}

test "a turn that crosses with the opponent's take-back isn't counted, and its thrower is told" {
  play(() => {
    (_, ann, bo) = (open_season(), regular("Ann"), regular("Bo"))
    fixture = game_after(ann, bo, [60])
    tab = watch(bo, fixture)
    tab.set_network(:late_request(1s))
    enter(tab, 45)
    ann.send(Server.moves.take_back(fixture.seen()))
    wait(5s)
    expect tab.has_text(css("body"), "The game had moved on before that arrived")
    expect tab.texts(css(".left")) == ["101", "101"]
  })
}

// ## Finishing on a double

fn answers(tab: BrowserTab) -> Text { tab.texts(css(".doubles button")).join(", ") }

test "the keypad's preview knows who needs a double" {
  play(() => {
    limits = Limits { ..double_limits, opening: 159, longest: 170 }
    (_, ann, bo) = (open_season(limits: limits), regular("Ann"), regular("Bo"))
    fixture = game_after(ann, bo, [])
    previews = previews_of(watch(ann, fixture), [157, 158, 159, 160])
    expect previews
      == ["Leaves 2", "Bust, stays on 159", "Bust, stays on 159", "Bust, stays on 159"]
    expect fixture.try_throw(0) == ""
      and fixture.try_throw(119) == ""
      and fixture.try_throw(0) == ""
    expect previews_of(watch(bo, fixture), [39, 40]) == ["Bust, stays on 40", "Wins on a double"]
  })
}

fn previews_of(tab: BrowserTab, totals: [Int]) -> List<Text> {
  totals.map(total => {
    tab.type("Total for this turn", "{total}")
    tab.texts(css("output")).join("")
  })
}

test "just the possible doubles are offered, and the player can go back to correct the total" {
  play(() => {
    (_, ann, bo) = (open_season(limits: double_limits), regular("Ann"), regular("Bo"))
    fixture = game_after(ann, bo, [94, 0])
    (tab, before) = (watch(ann, fixture), fixture.details())
    enter(tab, 7)
    expect answers(tab) == "D1, D2, D3, No double, Change total"
    tab.press("enter")
    tab.click("Change total")
    expect tab.value("Total for this turn") == "7" and tab.is_focused("Total for this turn")
    expect fixture.details() == before

    enter(tab, 3)
    expect fixture.left() == (4, 101)
  })
}

test "a total and its double count once, whatever the pub's wifi does" {
  play(() => {
    (_, ann, bo) = (open_season(limits: double_limits), regular("Ann"), regular("Bo"))
    fixture = game_after(ann, bo, [])
    tab = watch(ann, fixture)
    enter(tab, 101)
    tab.set_network(each(:lost_request(1), :lost_reply(1), :late_request(20s), :repeat(20s)))
    tab.click("D20")
    wait(1m)
    expect tab.is_visible("You won") and fixture.details().latest?.double == :bed(20)
    expect fixture.details().chalk.home.size == 1
  })
}

test "a double that crosses with the opponent's take-back isn't counted, and its thrower is told" {
  play(() => {
    (_, ann, bo) = (open_season(limits: double_limits), regular("Ann"), regular("Bo"))
    fixture = game_after(ann, bo, [60])
    tab = watch(bo, fixture)
    enter(tab, 101)
    tab.set_network(:late_request(1s))
    tab.click("Bull")
    ann.send(Server.moves.take_back(fixture.seen()))
    wait(5s)
    expect tab.has_text(css("body"), "The game had moved on before that arrived")
    expect tab.texts(css(".left")) == ["101", "101"] and answers(tab) == ""
  })
}
