// Seasons that carry starts over from an earlier one.
import calls { Edit }
import tasks
import test_tabs { css }
import server/scenarios { becomes_true, TestClient }
import ./board
import ./games
import ./handicap { Limits }
import ./helpers {
  after_winter, beat, carried_spring, challenged, change_spring, change_winter, game_after, id_of,
  in_spring, level_spring, open_season, refusal, regular, signed_in, spring, test_limits,
}
import ./main { play }
import ./moves
import ./people
import ./screen_helpers { bar, rows, style_of }
import ./seasons { Terms }
import ./standings

with scenarios

const nothing_to_carry = "The first season has no starts to carry over."
const wouldnt_fit = "Someone's carried start would be outside those limits. Widen them to fit it."

const is_fixed =
  "Whether starts are carried over can't change once the season's first challenge is made."

fn starts(person: TestClient) -> Text {
  person.send(Server.board.regulars())
    .map(one => "{one.name} {one.start else panic("no season is running")}")
    .join(", ")
}

test "those who played last season begin where they ended it, and the rest on the opening start" {
  play(() => {
    lee = in_spring().lee
    _ = regular("Flo")
    expect starts(lee) == "Ann 151, Bo 81, Cy 131, Di 86, Ed 111, Flo 111, Lee 111"
  })
}

test "a carried start is moved by the usual step, and is carried again only if it has been" {
  play(() => {
    inn = in_spring()
    fixture = game_after(inn.bo, inn.cy, [])
    expect fixture.left() == (81, 131) and fixture.try_throw(81) == ""
    scores = fixture.details().summary.scores
    expect scores.home.next_start == 111 and scores.away.next_start == 116
    inn.cy.send(Server.moves.confirm(fixture.seen()))
    expect starts(inn.lee) == "Ann 151, Bo 111, Cy 116, Di 86, Ed 111, Lee 111"

    inn.lee.send(Server.seasons.end(2))
    _ = open_season("Summer", Limits { ..carried_spring, opening: 101 })
    expect starts(inn.lee) == "Ann 101, Bo 111, Cy 116, Di 101, Ed 101, Lee 101"
  })
}

test "a carried start decides who needs a double" {
  play(() => {
    inn = in_spring(Limits { ..carried_spring, finish: :double_from(131) })
    fixture = game_after(inn.cy, inn.ed, [130, 110])
    scores = fixture.details().summary.scores
    expect scores.home.needs_double and not scores.away.needs_double
    expect (scores.home.start, scores.away.start) == (131, 111) and fixture.left() == (131, 1)
  })
}

test "the landlord can correct the choice until the first challenge, even one that's withdrawn" {
  play(() => {
    inn = in_spring(level_spring)
    expect starts(inn.lee) == "Ann 111, Bo 111, Cy 111, Di 111, Ed 111, Lee 111"
    expect change_spring(inn.ann, level_spring, carried_spring) == "Only the landlord can do that."
    expect change_spring(inn.lee, level_spring, carried_spring) == ""
    expect starts(inn.lee) == "Ann 151, Bo 81, Cy 131, Di 86, Ed 111, Lee 111"
    corrected = Limits { ..carried_spring, opening: 121 }
    expect change_spring(inn.lee, carried_spring, corrected) == ""
    expect starts(inn.lee) == "Ann 151, Bo 81, Cy 131, Di 86, Ed 121, Lee 121"

    inn.ann.send(Server.moves.call_off(challenged(inn.ann, inn.ed).seen()))
    expect change_spring(inn.lee, corrected, Limits { ..corrected, carries_starts: false })
      == is_fixed
    expect change_spring(inn.lee, corrected, Limits { ..corrected, win_step: 20 }) == ""
    expect starts(inn.lee) == "Ann 151, Bo 81, Cy 131, Di 86, Ed 121, Lee 121"
  })
}

test "the first season can't be opened with starts carried over, or changed to carry them" {
  play(() => {
    (lee, limits) = (signed_in("landlord"), Limits { ..test_limits, carries_starts: true })
    expect refusal(lee, Server.seasons.open(Terms { name: "Winter", limits })) == nothing_to_carry
    expect lee.send(Server.standings.latest()) is none
    _ = open_season()
    expect change_winter(lee, test_limits, limits) == nothing_to_carry
  })
}

test "terms that would leave a carried start outside the limits are refused" {
  play(() => {
    inn = after_winter()
    tight =
      each(Limits { ..carried_spring, longest: 150 }, Limits { ..carried_spring, shortest: 82 })
    expect refusal(inn.lee, Server.seasons.open(spring(tight))) == wouldnt_fit
    level = Limits { ..tight, carries_starts: false }
    inn.lee.send(Server.seasons.open(spring(level)))
    expect change_spring(inn.lee, level, tight) == wouldnt_fit

    // The box and the limits are judged together.
    expect change_spring(inn.lee, level, carried_spring) == ""
    expect change_spring(inn.lee, carried_spring, tight) == wouldnt_fit
    expect change_spring(inn.lee, carried_spring, level) == ""

    // Someone who's barred can be let back in, on the start that they carried.
    for person in [inn.ann, inn.bo] {
      inn.lee.send(Server.people.set_disabled(id_of(person), true))
    }

    expect change_spring(inn.lee, level, tight) == wouldnt_fit
  })
}

test "the limits needn't fit a carried start once a game has moved it" {
  play(() => {
    inn = in_spring()
    beat(inn.bo, inn.ann)
    tight = Limits { ..carried_spring, shortest: 86, longest: 136 }
    expect change_spring(inn.lee, carried_spring, Limits { ..tight, shortest: 87 }) == wouldnt_fit
    expect change_spring(inn.lee, carried_spring, tight) == ""
  })
}

test "if the first challenge and the choice come together, the game goes by the one that stands" {
  set_time_limit(2m)
  play(() => {
    inn = in_spring(level_spring)
    ed_id = id_of(inn.ed)
    (game_id, changing) = simulate(
      only: [],
      () => tasks.all(
        () => inn.ann.send(Server.moves.challenge(ed_id, :home)),
        () => change_spring(inn.lee, level_spring, carried_spring),
      ),
    )

    expect changing is "" or changing == is_fixed
    start = if changing == "" { 151 } else { 111 }
    expect inn.ann.send(Server.games.details(game_id)).summary.scores.home.start == start
    expect starts(inn.lee).starts_with("Ann {start},")
  })
}

// ## Seasons with no confirmed game

fn summer(limits: Limits = carried_spring) -> Terms { Terms { name: "Summer", limits } }

// What the board and a season's screen say about where its starts came from.
fn said_of_carrying(person: TestClient, number: Int) -> List<Text> {
  ["/", "/seasons/{number}"]
    .flat_map(address => person.open_tab(address).texts(css("main header p")))
    .filter(line => line.contains("carried"))
}

test "starts are carried across seasons in which the tick was missed" with test_tabs {
  play(() => {
    (inn, number) = (after_winter(), each(3, 4))
    for empty in 2..number {
      _ = open_season("Spring", level_spring)
      inn.ann.send(Server.moves.call_off(challenged(inn.ann, inn.bo).seen()))
      if empty == 2 {
        expect change_spring(inn.lee, level_spring, carried_spring) == is_fixed
      }

      inn.lee.send(Server.seasons.end(empty))
    }

    tight = summer(Limits { ..carried_spring, longest: 150 })
    expect refusal(inn.lee, Server.seasons.open(tight)) == wouldnt_fit
    inn.lee.send(Server.seasons.open(summer()))
    expect starts(inn.lee) == "Ann 151, Bo 81, Cy 131, Di 86, Ed 111, Lee 111"
    expect inn.ed.send(Server.standings.of_season(number)).players.all(row => row.place is none)
    expect said_of_carrying(inn.ed, number)
      == List.filled(2, Text("Starts were carried over from Winter"))
    expect game_after(inn.ann, inn.bo, []).left() == (151, 81)
  })
}

test "starts come from the latest season with a game, and from no earlier one" with test_tabs {
  play(() => {
    inn = in_spring(test_limits)
    beat(inn.bo, inn.cy)
    inn.lee.send(Server.seasons.end(2))
    inn.lee.send(Server.seasons.open(summer()))
    expect starts(inn.lee) == "Ann 111, Bo 131, Cy 86, Di 111, Ed 111, Lee 111"
    expect said_of_carrying(inn.ed, 3)
      == List.filled(2, Text("Starts were carried over from Spring"))
  })
}

test "if no season has had a game, no screen says that starts are carried" with test_tabs {
  play(() => {
    (lee, _) = (open_season(), regular("Ann"))
    lee.send(Server.seasons.end(1))
    lee.send(Server.seasons.open(summer()))
    expect starts(lee) == "Ann 111, Landlord 111"
    for address in ["/", "/seasons/2"] {
      expect not lee.open_tab(address).screen().contains("carr")
    }

    form = lee.open_tab("/landlord")
    expect form.is_checked(box) and not form.screen().contains("Whoever played")
  })
}

test "a season that had no starts to carry passes its own on to the next" with test_tabs {
  play(() => {
    (lee, ann, bo) = (open_season(), regular("Ann"), regular("Bo"))
    lee.send(Server.seasons.end(1))
    form = lee.open_tab("/landlord")
    form.type("Season's name", "Spring")
    form.click(box)
    expect form.has_text(
      css("form"),
      "There are no starts to carry into this season, so everyone begins on the opening start.",
    )
    form.click("Open the season")
    expect starts(lee) == "Ann 101, Bo 101, Landlord 101"

    beat(ann, bo)
    lee.send(Server.seasons.end(2))
    lee.send(Server.seasons.open(summer()))
    expect starts(lee) == "Ann 131, Bo 86, Landlord 111"
    expect said_of_carrying(ann, 3) == List.filled(2, Text("Starts were carried over from Spring"))
    springs = ann.open_tab("/seasons/2")
    expect springs.is_visible("Spring") and not springs.screen().contains("carr")
  })
}

// A season's box is ticked as it opens, or by an edit, or never.
type Tick = at_opening | afterward | missed
type Play = nothing | withdrawn_challenge | win(winner: Seat, loser: Seat)
type Seat = Int where 0 <= it < 3
type Seasons = List<(Tick, Play)> where it.size <= 6

test "a season with no confirmed game makes no difference to what's carried" (drawn: Seasons) {
  set_time_limit(5m)
  play(() => {
    (lee, players) = (open_season(), ["Ann", "Bo", "Cy"].map(name => regular(name)))
    beat(players[0], players[1])
    lee.send(Server.seasons.end(1))

    // What the latest season with a game left each player on, if they played in it.
    var kept: List<Int?> = [131, 86, none]
    for i, (tick, played) in drawn {
      (level, carried) = (spring(level_spring), spring(carried_spring))
      lee.send(Server.seasons.open(if tick is :at_opening { carried } else { level }))
      if tick is :afterward {
        _ = lee.send(Server.seasons.change(i + 2, Edit.of(level, carried)))
      }

      first = kept.map(start => if tick is :missed { 111 } else { start else 111 })
      expect starts(lee) == "Ann {first[0]}, Bo {first[1]}, Cy {first[2]}, Landlord 111"
      match played {
        :win(winner, loser) if winner != loser => {
          beat(players[winner], players[loser])
          kept = [none, none, none]
          kept[winner] = min(first[winner] + 30, 151)
          kept[loser] = max(first[loser] - 15, 81)
        }
        :withdrawn_challenge =>
          lee.send(Server.moves.call_off(challenged(players[0], players[1]).seen()))
        else => {}
      }

      lee.send(Server.seasons.end(i + 2))
    }
  })
}

// ## The landlord's form

const box = "Carry starts over"

test "the first season's form has no box, before it opens or after" with test_tabs {
  play(() => {
    tab = signed_in("landlord").open_tab("/landlord")
    expect tab.is_visible("Open the season") and not tab.is_visible(box)
    tab.click("Open the season")
    tab.click("Limits")
    expect tab.is_visible("Save") and not tab.is_visible(box)
  })
}

test "the landlord ticks the box, and the next season's form suggests the same" with test_tabs {
  play(() => {
    lee = after_winter().lee
    tab = lee.open_tab("/landlord")
    expect not tab.is_checked(box) and tab.screen().contains("Everyone begins")
    tab.type("Opening start", "111")
    tab.click(box)
    expect not tab.screen().contains("Everyone begins")
    tab.click("Open the season")
    expect starts(lee) == "Ann 151, Bo 81, Cy 131, Di 86, Ed 111, Lee 111"

    lee.send(Server.seasons.end(2))
    tab.visit("/landlord")
    expect tab.is_checked(box) and not tab.screen().contains("Everyone begins")
    expect tab.screen()
      .contains("Whoever played in Winter begins on the start that they ended it on")
    tab.click(box)
    tab.click("Open the season")
    expect not lee.send(Server.seasons.plan()).terms.limits.carries_starts
  })
}

test "the box can be changed until the first challenge, and the steps after it" with test_tabs {
  play(() => {
    inn = in_spring(level_spring)
    tab = inn.lee.open_tab("/landlord")
    tab.click(box)
    tab.type("Longest start", "141")
    tab.click("Save")
    expect tab.has_text(css("form"), wouldnt_fit)
    tab.type("Longest start", "151")
    tab.click("Save")
    expect starts(inn.lee).starts_with("Ann 151,")

    _ = challenged(inn.ann, inn.ed)
    expect becomes_true(2s, () => tab.is_disabled(box))
    tab.type("A win adds", "20")
    tab.click("Save")
    expect inn.lee.send(Server.seasons.plan()).terms.limits
      == Limits { ..carried_spring, win_step: 20 }
  })
}

test "a tick that the first challenge overtakes is refused, and can be taken off" with test_tabs {
  play(() => {
    inn = in_spring(level_spring)
    tab = inn.lee.open_tab("/landlord")
    tab.click(box)
    _ = challenged(inn.ann, inn.ed)
    expect becomes_true(2s, () => tab.is_disabled("Opening start"))
    tab.click("Save")
    expect tab.has_text(css("form"), is_fixed)
    tab.click(box)
    expect tab.is_disabled(box) and not tab.is_checked(box)
  })
}

// ## The charts and the table

const were_carried = "Starts were carried over from Winter"

test "carried starts are shown with no places, figures or leader, and last season is as it was"
    with test_tabs {
  play(() => {
    inn = after_winter()
    (winter, winter_rows) =
      (inn.ed.send(Server.standings.of_season(1)), rows(inn.ed.open_tab("/seasons/1")))
    _ = open_season("Spring", carried_spring)
    tab = regular("Flo").open_tab("/")
    expect tab.texts(css(".rung")) == [
      "– Ann 151 Yet to play",
      "– Cy 131 Yet to play",
      "– Ed 111 Yet to play",
      "– Flo 111 Yet to play",
      "– Lee 111 Yet to play",
      "– Di 86 Yet to play",
      "– Bo 81 Yet to play",
    ]
    expect bar(tab, 1) == "left: 100%; width: 0%;" and bar(tab, 3) == "left: 42%; width: 0%;"
    expect tab.is_visible(were_carried) and tab.count(css(".plaque")) == 0
    expect not tab.screen().contains("From 111")
    expect tab.is_visible(
      "A win adds 30 and a loss takes off 15. Anyone with no start to carry over begins on 111."
    )

    tab.click("Averages and results")
    expect tab.is_visible(were_carried) and tab.count(css(".plaque")) == 0
    expect rows(tab) == [
      "Ann||151|0|0|0|||",
      "Cy||131|0|0|0|||",
      "Ed||111|0|0|0|||",
      "Flo||111|0|0|0|||",
      "Lee||111|0|0|0|||",
      "Di||86|0|0|0|||",
      "Bo||81|0|0|0|||",
    ]

    beat(inn.bo, inn.ann)
    tab.visit("/seasons/1")
    expect inn.ed.send(Server.standings.of_season(1)) == winter and rows(tab) == winter_rows
    expect tab.texts(css(".plaque")) == ["Champion Ann on 151"] and not tab.is_visible(were_carried)
  })
}

test "a season that carries nothing doesn't say that it does" with test_tabs {
  play(() => {
    tab = in_spring(level_spring).ann.open_tab("/")
    expect tab.texts(css(".rung b")) == List.filled(6, Text("111"))
    expect tab.is_visible("From 111, a win adds 30 and a loss takes off 15.")
    expect not tab.screen().contains("carr")
  })
}

test "bars and lines begin from carried starts, and the longest doesn't win without a game"
    with test_tabs {
  play(() => {
    inn = in_spring()
    beat(inn.bo, inn.cy)
    tab = inn.ann.open_tab("/")
    expect tab.texts(css(".rung"))[..3] == ["1 Cy 116 L", "2 Bo 111 W", "– Ann 151 Yet to play"]
    expect tab.texts(css(".plaque")) == ["Leader Cy on 116"]

    // Of the 70 points from 81 to 151, Cy has gone from 50 along to 35, and Bo from 0 to 30.
    expect bar(tab, 1) == "left: 50%; width: 21%;" and bar(tab, 2) == "left: 0%; width: 42%;"
    expect tab.attribute(css(".below .opening"), "style") == "left: 71%;"
    expect tab.attribute(css(".below .tip"), "style") == "left: 50%;"

    inn.lee.send(Server.seasons.end(2))
    ended = inn.ann.open_tab("/seasons/2")
    expect ended.texts(css(".plaque")) == ["Champion Cy on 116"] and ended.is_visible(were_carried)

    // The top of the drawing is Cy's 131, and the bottom is Bo's 81.
    for screen in [tab, ended] {
      expect screen.attribute(css(".plot svg"), "viewBox") == "0 0 1 50"
      lines = ["Bo", "Cy"].map(
        name => screen.attribute(css("polyline.{style_of(screen, name)}"), "points") else ""
      )
      expect lines == ["0,50 0,50 1,20 1,20", "0,0 0,0 1,15 1,15"]
    }
  })
}

test "nobody is champion of a season that has carried starts and no games" with test_tabs {
  play(() => {
    lee = in_spring().lee
    lee.send(Server.seasons.end(2))
    expect lee.open_tab("/seasons").texts(css(".honors b")) == ["No games were played", "Ann, 151"]
  })
}

test "a bar stays on its track if new limits leave out the start that it began from"
    with test_tabs {
  play(() => {
    inn = in_spring()
    beat(inn.bo, inn.ann)
    tight = Limits { ..carried_spring, shortest: 86, longest: 141 }
    expect change_spring(inn.lee, carried_spring, tight) == ""

    // Of the 55 points from 86 to 141, Ann is 50 along and Bo 25. They began on 151 and 81.
    tab = inn.ann.open_tab("/")
    expect bar(tab, 1) == "left: 90%; width: 10%;" and bar(tab, 2) == "left: 0%; width: 45%;"
    expect tab.count(css(".opening")) == 4
    expect tab.attribute(css(".plot svg"), "viewBox") == "0 0 1 70"
  })
}
