import test_tabs { css }
import server/scenarios { becomes_true, wait }
import ./helpers { beat, challenged, game_after, open_season, regular }
import ./main { play }
import ./moves
import ./people

with scenarios, test_tabs

test "a regular can make a challenge as soon as the landlord opens a season" {
  play(() => {
    tab = regular("Ann").open_tab("/")
    expect tab.is_visible("No season is running") and not tab.is_visible("Open a season")
    expect not tab.is_visible("Limits") and not tab.is_visible("People")
    _ = open_season()
    expect becomes_true(1s, () => tab.is_visible("You start on 101."))
  })
}

test "a challenge shows each player's start, and reaches the opponent on any screen" {
  play(() => {
    (_, ann, bo) = (open_season(), regular("Ann"), regular("Bo"))
    beat(ann, bo)
    _ = challenged(regular("Cy"), regular("Di"))
    (anns, bos) = (ann.open_tab("/"), bo.open_tab("/account"))
    expect anns.is_visible("You start on 131.")
    expect anns.texts(css("option"))[1..]
      == ["Bo (86)", "Cy (in a game)", "Di (in a game)", "Landlord (101)"]

    anns.type("Opponent", "Bo (86)")
    anns.click("They do")
    anns.click("Challenge")
    expect anns.is_visible("Waiting for Bo to accept") and anns.texts(css(".left")) == ["131", "86"]
    wait(2s)
    bos.click("Your game")
    expect bos.is_visible("You will throw first.")
  })
}

test "the board lists the games that are open, and no others" {
  play(() => {
    (landlord, ann, bo) = (open_season(), regular("Ann"), regular("Bo"))
    beat(ann, bo)
    _ = game_after(ann, bo, [60])
    _ = game_after(regular("Cy"), regular("Di"), [26, 101])
    _ = challenged(regular("Ed"), landlord)
    tab = ann.open_tab("/")
    expect tab.texts(css(".game-card")) == [
      "Ann 71 Bo 86 Bo to throw",
      "Cy 75 Di 0 Di won. Waiting to be confirmed",
      "Ed 101 Landlord 101 Waiting for Landlord to accept",
    ]
    expect not tab.is_visible("Challenge")
  })
}

test "a challenge can be withdrawn after its opponent's invitation has been" {
  play(() => {
    (landlord, bo) = (open_season(), regular("Bo"))
    landlord.send(Server.people.invite("Ann", "ann@example.com", :regular))
    ann_id = bo.send(Server.board.regulars())[0].id
    game_id = bo.send(Server.moves.challenge(ann_id, :home))
    landlord.send(Server.people.withdraw(ann_id))

    tab = bo.open_tab("/games/{game_id}")
    expect tab.is_visible("Bo v Someone who left")
    tab.click("Withdraw the challenge")
    tab.visit("/")
    expect tab.texts(css("option"))[1..] == ["Landlord (101)"]
  })
}
