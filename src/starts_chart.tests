// The board's chart of everyone's starts, read back from the page.
import test_tabs { css }
import server/scenarios { becomes_true }
import ./handicap { Limits }
import ./helpers { beat, game_after, open_season, regular, short_season, signed_in, test_limits }
import ./main { play }
import ./moves
import ./screen_helpers { bar }
import ./seasons

with scenarios, test_tabs

test "the chart has everyone's start, longest first, and then those yet to play" {
  play(() => {
    tab = short_season().open_tab("/")
    expect tab.texts(css(".rung"))
      == ["1 Cy 146 WLW", "2 Ann 116 WL", "3 Bo 101 LWL", "– Landlord 101 Yet to play"]
    expect tab.texts(css(".plaque")) == ["Leader Cy on 146"]
      and tab.is_visible("Since Mar 1, 2027 · 4 games")
    expect tab.is_visible("From 101, a win adds 30 and a loss takes off 15.")
    expect tab.texts(css(".axis span")) == ["min 81", "max 151"]
  })
}

test "a win moves nothing on the chart until it's confirmed" {
  play(() => {
    (landlord, ann, bo) = (open_season(), regular("Ann"), regular("Bo"))
    fixture = game_after(ann, bo, [101])
    tab = landlord.open_tab("/")
    expect tab.texts(css(".rung b")) == ["101", "101", "101"] and tab.count(css(".plaque")) == 0
    bo.send(Server.moves.confirm(fixture.seen()))
    expect becomes_true(1s, () => tab.texts(css(".rung b")) == ["131", "86", "101"])

    // Of the 70 points from 81 to 151, the opening start is 20 along, Ann 50 and Bo 5.
    expect bar(tab, 1) == "left: 28%; width: 43%;" and bar(tab, 2) == "left: 7%; width: 21%;"
  })
}

test "a player's form is their last five games, and their dot is at their start" {
  play(() => {
    (_, ann, bo) = (open_season(), regular("Ann"), regular("Bo"))
    beat(bo, ann)
    for _ in 0..5 { beat(ann, bo) }
    tab = ann.open_tab("/")
    expect tab.texts(css(".rung.own")) == ["1 Ann 151 WWWWW"]
    expect tab.attribute(css(".own .tip"), "style") == "left: 100%;"
    expect tab.attribute(css(".own .opening"), "style") == "left: 28%;"
  })
}

test "the charts are drawn even if the limits leave starts no room to move" {
  play(() => {
    landlord = signed_in("landlord")
    limits = Limits { ..test_limits, shortest: 101, longest: 101 }
    landlord.send(Server.seasons.open(seasons.Terms { name: "Winter", limits }))
    beat(regular("Ann"), regular("Bo"))
    tab = landlord.open_tab("/")
    expect bar(tab, 1) == "left: 50%; width: 0%;" and tab.texts(css(".mark")) == ["101"]
  })
}
