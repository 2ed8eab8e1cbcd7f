// These read the season's figures and drawings back from the page.
import test_tabs { BrowserTab, css }
import server/scenarios { becomes_true, move_clock, TestClient, wait }
import ../share/darts { Total }
import ./helpers {
  after_winter, beat, carried_spring, change_spring, double_limits, Fixture, game_after, id_of,
  in_spring, level_spring, open_season, regular, signed_in, test_limits,
}
import ./main { play }
import ./moves
import ./people
import ./screen_helpers { rows }
import ./seasons

with scenarios, test_tabs

// Plays four games, and returns the landlord. Starts run from 81 to 151.
//
//                 Ann  Bo   Cy
//                 101  101  101
//   Ann beats Bo  131  86
//   Cy beats Ann  116       131
//   Bo beats Cy        116  116
//   Cy beats Bo        101  146
fn short_season() -> TestClient {
  (landlord, ann, bo, cy) = (open_season(), regular("Ann"), regular("Bo"), regular("Cy"))
  bo.send(Server.moves.confirm(game_after(ann, bo, [60, 26, 140, 45, 41]).seen()))
  landlord.send(Server.moves.call_off(game_after(ann, cy, [101]).seen()))
  landlord.send(Server.moves.confirm(game_after(ann, cy, [85, 101]).seen()))
  beat(bo, cy)
  beat(cy, bo)
  landlord
}

fn bar(tab: BrowserTab, row: Int) -> Text? {
  tab.attribute(css(".rung:nth-child({row}) .bar"), "style")
}

test "the chart has everyone's start, longest first, and then those yet to play" {
  play(() => {
    tab = short_season().open_tab("/")
    expect tab.texts(css(".rung"))
      == ["1 Cy 146 WLW", "2 Ann 116 WL", "3 Bo 101 LWL", "– Landlord 101 Yet to play"]
    expect tab.texts(css(".plaque")) == ["Leader Cy on 146"]
      and tab.is_visible("Since Mar 1, 2027 · 4 games")
    expect tab.is_visible("From 101, a win adds 30 and a loss takes off 15.")
    expect tab.texts(css(".axis span")) == ["min 81", "max 151"]
  })
}

test "a win moves nothing on the chart until it's confirmed" {
  play(() => {
    (landlord, ann, bo) = (open_season(), regular("Ann"), regular("Bo"))
    fixture = game_after(ann, bo, [101])
    tab = landlord.open_tab("/")
    expect tab.texts(css(".rung b")) == ["101", "101", "101"] and tab.count(css(".plaque")) == 0
    bo.send(Server.moves.confirm(fixture.seen()))
    expect becomes_true(1s, () => tab.texts(css(".rung b")) == ["131", "86", "101"])

    // Of the 70 points from 81 to 151, the opening start is 20 along, Ann 50 and Bo 5.
    expect bar(tab, 1) == "left: 28%; width: 43%;" and bar(tab, 2) == "left: 7%; width: 21%;"
  })
}

test "a player's form is their last five games, and their dot is at their start" {
  play(() => {
    (_, ann, bo) = (open_season(), regular("Ann"), regular("Bo"))
    beat(bo, ann)
    for _ in 0..5 { beat(ann, bo) }
    tab = ann.open_tab("/")
    expect tab.texts(css(".rung.own")) == ["1 Ann 151 WWWWW"]
    expect tab.attribute(css(".own .tip"), "style") == "left: 100%;"
    expect tab.attribute(css(".own .opening"), "style") == "left: 28%;"
  })
}

test "the charts are drawn even if the limits leave starts no room to move" {
  play(() => {
    landlord = signed_in("landlord")
    limits = Limits { ..test_limits, shortest: 101, longest: 101 }
    landlord.send(Server.seasons.open(seasons.Terms { name: "Winter", limits }))
    beat(regular("Ann"), regular("Bo"))
    tab = landlord.open_tab("/")
    expect bar(tab, 1) == "left: 50%; width: 0%;" and tab.texts(css(".mark")) == ["101"]
  })
}

test "the longest start takes the title, and equal starts share it" {
  play(() => {
    (landlord, ann, bo, cy) = (open_season(), regular("Ann"), regular("Bo"), regular("Cy"))
    beat(cy, bo)
    beat(ann, bo)
    landlord.send(Server.seasons.end(1))
    tab = bo.open_tab("/")
    expect tab.texts(css(".plaque")) == ["Joint champions Ann and Cy on 131"]
    expect tab.texts(css(".rung")) == ["1 Ann 131 W", "1 Cy 131 W", "3 Bo 81 LL"]
  })
}

test "nobody takes the title by staying away while the others' starts fall" {
  play(() => {
    (landlord, ann, bo) = (signed_in("landlord"), regular("Ann"), regular("Bo"))
    limits = Limits { ..test_limits, win_step: 5 }
    landlord.send(Server.seasons.open(seasons.Terms { name: "Winter", limits }))
    beat(ann, bo)
    beat(bo, ann)
    expect landlord.open_tab("/").texts(css(".plaque")) == ["Joint leaders Ann and Bo on 91"]
  })
}

test "someone who is barred keeps the place that they've played for" {
  play(() => {
    (landlord, ann, bo) = (open_season(), regular("Ann"), regular("Bo"))
    beat(ann, bo)
    landlord.send(Server.people.set_disabled(id_of(ann), true))
    expect bo.open_tab("/").texts(css(".rung"))[0] == "1 Ann 131 W"
  })
}

test "each line follows a player's start through the season's games" {
  play(() => {
    tab = short_season().open_tab("/")
    expect tab.texts(css(".legend button")) == ["Ann", "Bo", "Cy"]

    // The top of the drawing is Cy's 146, and the bottom is Bo's 86.
    expect tab.attribute(css(".plot svg"), "viewBox") == "0 0 4 60"
    lines = [1, 2, 3].map(n => tab.attribute(css("polyline.series-{n}"), "points") else "")
    expect lines == [
      "0,45 0,45 1,15 1,15 2,30 4,30",
      "0,45 0,45 1,60 2,60 3,30 3,30 4,45 4,45",
      "0,45 1,45 2,15 2,15 3,30 3,30 4,0 4,0",
    ]
    expect tab.texts(css(".mark")) == ["101", "121", "141"]
    expect tab.attribute(css(".mark", text: "101"), "style") == "top: 75%;"

    tab.click(css(".legend .series-2", text: "Bo"))
    expect tab.count(css("polyline.faint")) == 2 and tab.count(css(".series-2.faint")) == 0
  })
}

// The classes that give a player's line and its key in the legend their color and dashes.
fn style_of(tab: BrowserTab, name: Str) -> Text {
  position = 1 + (tab.texts(css(".legend button")).find(name) else panic("they have no line"))
  line =
    tab.attribute(css("polyline:nth-of-type({position})"), "class") else panic("it has no class")
  key = tab.attribute(css(".legend button", text: name), "class") else panic("it has no class")
  expect key.ends_with(line)
  line
}

test "lines keep their colors when an earlier challenge is confirmed after theirs" {
  play(() => {
    (landlord, bo, di) = (open_season(), regular("Bo"), regular("Di"))
    earlier = game_after(regular("Ann"), bo, [101])
    beat(regular("Cy"), di)
    board = landlord.open_tab("/")
    before = ["Cy", "Di"].map(name => style_of(board, name))

    bo.send(Server.moves.confirm(earlier.seen()))
    expect becomes_true(2s, () => board.count(css("polyline")) == 4)
    season = di.open_tab("/seasons/1")
    for tab in [board, bo.open_tab("/"), season] {
      after = ["Cy", "Di", "Ann", "Bo"].map(name => style_of(tab, name))
      expect after[..2] == before and Set.of(after).size == 4
    }

    // Cy's game still comes second, along the chart and in the results.
    expect board.attribute(css("polyline.{before[0]}"), "points") == "0,30 1,30 2,0 2,0"
    season.click("Results")
    expect season.texts(css(".row-link")) == ["Cy", "Ann"]
  })
}

// There are eight colors, so this many players need dashes too.
const player_count = 12

type Pick = u8 where it < player_count

// After a short step back the server's time stands still, and after a long one it goes back too.
type Event = play_game(Pick, Pick) | confirm(Pick) | set_clock_back(is_long: Bool)
type Events = List<Event> where it.size <= 12

test "a line keeps its color and dashes, in whatever order games are confirmed" (events: Events) {
  set_time_limit(10m)
  play(() => {
    landlord = open_season()
    var free = List.filled_by(player_count, i => regular("p{i}"))
    var waiting = List<Fixture>(), styles = Map<Text, Text>()
    tab = landlord.open_tab("/")

    (opening, closing) = (List.filled(5, Event.play_game(0, 0)), List.filled(6, Event.confirm(0)))
    for event in opening + events + closing {
      match event {
        :play_game(first, second) => {
          if free.is_empty() { continue }
          home = free.remove(Int(first) % free.size)
          away = free.remove(Int(second) % free.size)
          fixture = game_after(home, away, [])
          home.send(Server.moves.throw(fixture.seen(), fixture.left().0))
          waiting.push(fixture)
        }
        :confirm(pick) => {
          if waiting.is_empty() { continue }
          fixture = waiting.remove(Int(pick) % waiting.size)
          landlord.send(Server.moves.confirm(fixture.seen()))
          free += [fixture.home, fixture.away]
          expect_same_styles(tab, edit styles)
        }
        :set_clock_back(is_long) => move_clock(if is_long { -10m } else { -50s })
      }
    }

    expect styles.size >= 10 and Set.of(styles.values()).size == styles.size
  })
}

// `styles` has the style that each player's line was first seen with.
fn expect_same_styles(tab: BrowserTab, edit styles: Map<Text, Text>) {
  wait(2s)
  for name in tab.texts(css(".legend button")) {
    style = style_of(tab, name)
    expect styles.get_or_insert(name, style) == style
  }
}

// The names on the history chart that are shown as picked, and those whose lines are faded.
fn picked_and_faded(tab: BrowserTab) -> (List<Text>, List<Text>) {
  var faded = List<Text>()
  for i, name in tab.texts(css(".legend button")) {
    if tab.count(css("polyline.faint:nth-of-type({i + 1})")) > 0 { faded.push(name) }
  }

  (tab.texts(css(".legend [aria-pressed=true]")), faded)
}

test "a name that's picked on an open board doesn't fade the next season's lines" {
  play(() => {
    (lee, cy, di) = (open_season(), regular("Cy"), regular("Di"))
    beat(regular("Ann"), regular("Bo"))
    tab = cy.open_tab("/")
    tab.click(css(".legend button", text: "Ann"))
    expect picked_and_faded(tab) == (["Ann"], ["Bo"])

    lee.send(Server.seasons.end(1))
    _ = open_season("Spring")
    beat(cy, di)
    expect becomes_true(2s, () => tab.texts(css(".legend button")).sorted() == ["Cy", "Di"])
    expect tab.count(css("polyline")) == 2 and picked_and_faded(tab) == ([], [])
    tab.click(css(".legend button", text: "Di"))
    expect picked_and_faded(tab) == (["Di"], ["Cy"])
  })
}

type Seat = Int where 0 <= it < 4
type Happening = win(Seat, Seat) | press(Seat) | new_season
type Happenings = List<Happening> where it.size <= 8

test "lines fade just while another name on that chart is shown as picked" (drawn: Happenings) {
  set_time_limit(5m)
  play(() => {
    (lee, players) = (open_season(), ["Ann", "Bo", "Cy", "Di"].map(name => regular(name)))
    tab = lee.open_tab("/")
    var season = 1, chosen = List<Text>()
    for happening in [Happening.win(0, 1), Happening.press(0)] + drawn + [Happening.win(2, 3)] {
      match happening {
        :win(winner, loser) => if winner != loser { beat(players[winner], players[loser]) }
        :press(seat) => {
          name = tab.texts(css(".legend button")).get(seat) else continue
          tab.click(css(".legend button", text: name))
          chosen = if chosen.has(name) { [] } else { [name] }
        }
        :new_season => {
          lee.send(Server.seasons.end(season))
          _ = open_season()
          season += 1
          chosen = []
        }
      }

      wait(2s)
      others = tab.texts(css(".legend button")).filter(name => not chosen.has(name))
      expect picked_and_faded(tab) == (chosen, if chosen.is_empty() { [] } else { others })
    }
  })
}

// ## A season's own screen

test "the table counts a bust as no points, and leaves out a game that was called off" {
  play(() => {
    tab = short_season().open_tab("/")
    tab.click("Averages and results")

    // Cy threw 101 and 116. Ann threw 60, a bust, 41 and 85. Bo threw 26, 45 and 86.
    // Ann's 101 isn't a finish, since that game was called off.
    expect rows(tab) == [
      "Cy|1|146|3|2|1|108.5|116|116",
      "Ann|2|116|2|1|1|46.5|85|41",
      "Bo|3|101|3|1|2|52.3|86|86",
      "Landlord||101|0|0|0|||",
    ]
  })
}

// Everyone that the league table's buttons lead to, from its first page to its last.
fn names_within_reach(tab: BrowserTab) -> List<Text> {
  while can_press(tab, "Previous page") { tab.click("Previous page") }
  var found = tab.texts(css(".player"))
  while can_press(tab, "Next page") {
    tab.click("Next page")
    found += tab.texts(css(".player"))
  }

  found.sorted()
}

fn can_press(tab: BrowserTab, label: Str) -> Bool {
  tab.is_visible(label) and not tab.is_disabled(label)
}

fn invite_many(landlord: TestClient, count: Int) {
  for i in 0..count {
    landlord.send(Server.people.invite("idle{i}", "idle{i}@example.com", :regular))
  }
}

test "a table that's open at 10 rows a page keeps everyone within reach when the season ends" {
  set_time_limit(2m)
  play(() => {
    (landlord, played) = (open_season(), List.filled_by(14, i => Text("p{i}")))
    players = played.map(name => regular(name))
    for pair in players.chunks(2) { beat(pair[0], pair[1]) }
    invite_many(landlord, 13)
    tabs = players[..2].map(player => player.open_tab("/seasons/1"))
    for tab in tabs { tab.type("Rows per page", "10") }
    tabs[1].click("Page 3")
    expect tabs[0].is_visible("1–10 of 28") and tabs[1].is_visible("21–28 of 28")

    landlord.send(Server.seasons.end(1))
    wait(2s)
    expect tabs[0].is_visible("1–10 of 14") and tabs[1].is_visible("11–14 of 14")
    for tab in tabs { expect names_within_reach(tab) == played.sorted() }
  })
}

test "whatever page and page size are chosen, everyone who's left in the table is within reach" {
  set_time_limit(5m)
  play(() => {
    landlord = open_season()
    invite_many(landlord, 27)
    tab = landlord.open_tab("/seasons/1")
    tab.type("Rows per page", each("10", "25", "50"))
    for _ in 0..each(0, 2) {
      if can_press(tab, "Next page") { tab.click("Next page") }
    }

    var listed = landlord.send(Server.people.list())
    for count in [26, 25, 21, 20, 11, 10, 1] {
      for person in listed[count..] { landlord.send(Server.people.withdraw(person.id)) }
      listed.truncate(count)
      wait(2s)
      expect tab.count(css(".player")) > 0
      expect names_within_reach(tab) == listed.map(person => Text(person.name)).sorted()
    }
  })
}

test "the results are listed newest first, and each leads to its game" {
  play(() => {
    tab = short_season().open_tab("/seasons/1")
    tab.click("Results")
    expect rows(tab).map(row => Text(row.cut_last('|').0))
      == ["Cy|116|Bo|116|1|116", "Bo|86|Cy|131|1|86", "Cy|101|Ann|46|1|101", "Ann|101|Bo|30|3|41"]
    tab.click(css("a.row-link", text: "Ann"))
    expect tab.texts(css(".next-starts li")) == ["Ann 101 → 131", "Bo 101 → 86"]
  })
}

test "a best finish is the highest of that season's, and each result shows its double" {
  play(() => {
    (landlord, ann, bo) = (open_season(), regular("Ann"), regular("Bo"))
    for _ in 0..2 { beat(ann, bo) }
    landlord.send(Server.seasons.end(1))
    _ = open_season("Spring", double_limits)
    for (set_up, finish, bed) in [(21, 80, 20), (99, 32, 16)] {
      fixture = game_after(ann, bo, [Total(set_up), 0])
      expect fixture.try_throw(finish, :hit(:bed(bed))) == ""
      bo.send(Server.moves.confirm(fixture.seen()))
    }

    tab = bo.open_tab("/seasons/2")
    expect rows(tab)[..2] == ["Ann|1|151|2|2|0|58.0|99|80", "Bo|2|81|2|0|2|0.0|0|"]
    tab.click("Results")
    expect tab.texts(css("tbody td:nth-child(6)")) == ["32 on D16", "80 on D20"]
  })
}

test "a season's champion and results stay as they were while the next is played" {
  play(() => {
    landlord = short_season()
    landlord.send(Server.seasons.end(1))
    _ = open_season("Spring")
    landlord.send(Server.seasons.end(2))
    _ = open_season("Summer")
    beat(regular("Di"), signed_in("cy"))

    tab = landlord.open_tab("/seasons")
    expect tab.texts(css(".honors span")) == ["Summer", "Spring", "Winter"]
    expect tab.texts(css(".honors b")) == ["Still to be won", "No games were played", "Cy, 146"]
    tab.visit("/seasons/1")
    expect tab.texts(css(".plaque")) == ["Champion Cy on 146"] and rows(tab).size == 3
    tab.visit("/seasons/3?show=results")
    expect tab.texts(css(".plaque")) == ["Leader Di on 131"] and rows(tab).size == 1
    tab.visit("/seasons/4")
    expect tab.is_visible("There's no such season.")
  })
}

// ## Starts that were carried over

const were_carried = "Starts were carried over from Winter"

test "carried starts are shown with no places, figures or leader, and last season is as it was" {
  play(() => {
    inn = after_winter()
    (winter, winter_rows) =
      (inn.ed.send(Server.standings.of_season(1)), rows(inn.ed.open_tab("/seasons/1")))
    _ = open_season("Spring", carried_spring)
    tab = regular("Flo").open_tab("/")
    expect tab.texts(css(".rung")) == [
      "– Ann 151 Yet to play",
      "– Cy 131 Yet to play",
      "– Ed 111 Yet to play",
      "– Flo 111 Yet to play",
      "– Lee 111 Yet to play",
      "– Di 86 Yet to play",
      "– Bo 81 Yet to play",
    ]
    expect bar(tab, 1) == "left: 100%; width: 0%;" and bar(tab, 3) == "left: 42%; width: 0%;"
    expect tab.is_visible(were_carried) and tab.count(css(".plaque")) == 0
    expect not tab.screen().contains("From 111")
    expect tab.is_visible(
      "A win adds 30 and a loss takes off 15. Anyone with no start to carry over begins on 111."
    )

    tab.click("Averages and results")
    expect tab.is_visible(were_carried) and tab.count(css(".plaque")) == 0
    expect rows(tab) == [
      "Ann||151|0|0|0|||",
      "Cy||131|0|0|0|||",
      "Ed||111|0|0|0|||",
      "Flo||111|0|0|0|||",
      "Lee||111|0|0|0|||",
      "Di||86|0|0|0|||",
      "Bo||81|0|0|0|||",
    ]

    beat(inn.bo, inn.ann)
    tab.visit("/seasons/1")
    expect inn.ed.send(Server.standings.of_season(1)) == winter and rows(tab) == winter_rows
    expect tab.texts(css(".plaque")) == ["Champion Ann on 151"] and not tab.is_visible(were_carried)
  })
}

test "a season that carries nothing doesn't say that it does" {
  play(() => {
    tab = in_spring(level_spring).ann.open_tab("/")
    expect tab.texts(css(".rung b")) == List.filled(6, Text("111"))
    expect tab.is_visible("From 111, a win adds 30 and a loss takes off 15.")
    expect not tab.screen().contains("carr")
  })
}

test "bars and lines begin from carried starts, and the longest doesn't win without a game" {
  play(() => {
    inn = in_spring()
    beat(inn.bo, inn.cy)
    tab = inn.ann.open_tab("/")
    expect tab.texts(css(".rung"))[..3] == ["1 Cy 116 L", "2 Bo 111 W", "– Ann 151 Yet to play"]
    expect tab.texts(css(".plaque")) == ["Leader Cy on 116"]

    // Of the 70 points from 81 to 151, Cy has gone from 50 along to 35, and Bo from 0 to 30.
    expect bar(tab, 1) == "left: 50%; width: 21%;" and bar(tab, 2) == "left: 0%; width: 42%;"
    expect tab.attribute(css(".below .opening"), "style") == "left: 71%;"
    expect tab.attribute(css(".below .tip"), "style") == "left: 50%;"

    inn.lee.send(Server.seasons.end(2))
    ended = inn.ann.open_tab("/seasons/2")
    expect ended.texts(css(".plaque")) == ["Champion Cy on 116"] and ended.is_visible(were_carried)

    // The top of the drawing is Cy's 131, and the bottom is Bo's 81.
    for screen in [tab, ended] {
      expect screen.attribute(css(".plot svg"), "viewBox") == "0 0 1 50"
      lines = ["Bo", "Cy"].map(
        name => screen.attribute(css("polyline.{style_of(screen, name)}"), "points") else ""
      )
      expect lines == ["0,50 0,50 1,20 1,20", "0,0 0,0 1,15 1,15"]
    }
  })
}

test "nobody is champion of a season that has carried starts and no games" {
  play(() => {
    lee = in_spring().lee
    lee.send(Server.seasons.end(2))
    expect lee.open_tab("/seasons").texts(css(".honors b")) == ["No games were played", "Ann, 151"]
  })
}

test "a bar stays on its track if new limits leave out the start that it began from" {
  play(() => {
    inn = in_spring()
    beat(inn.bo, inn.ann)
    tight = Limits { ..carried_spring, shortest: 86, longest: 141 }
    expect change_spring(inn.lee, carried_spring, tight) == ""

    // Of the 55 points from 86 to 141, Ann is 50 along and Bo 25. They began on 151 and 81.
    tab = inn.ann.open_tab("/")
    expect bar(tab, 1) == "left: 90%; width: 10%;" and bar(tab, 2) == "left: 0%; width: 45%;"
    expect tab.count(css(".opening")) == 4
    expect tab.attribute(css(".plot svg"), "viewBox") == "0 0 1 70"
  })
}
