// The chart of how the starts have moved, read back from the page.
import test_tabs { BrowserTab, css }
import server/scenarios { becomes_true, move_clock, wait }
import ./helpers { beat, Fixture, game_after, open_season, regular, short_season }
import ./main { play }
import ./moves
import ./screen_helpers { style_of }
import ./seasons

with scenarios, test_tabs

test "each line follows a player's start through the season's games" {
  play(() => {
    tab = short_season().open_tab("/")
    expect tab.texts(css(".legend button")) == ["Ann", "Bo", "Cy"]

    // The top of the drawing is Cy's 146, and the bottom is Bo's 86.
    expect tab.attribute(css(".plot svg"), "viewBox") == "0 0 4 60"
    lines = [1, 2, 3].map(n => tab.attribute(css("polyline.series-{n}"), "points") else "")
    expect lines == [
      "0,45 0,45 1,15 1,15 2,30 4,30",
      "0,45 0,45 1,60 2,60 3,30 3,30 4,45 4,45",
      "0,45 1,45 2,15 2,15 3,30 3,30 4,0 4,0",
    ]
    expect tab.texts(css(".mark")) == ["101", "121", "141"]
    expect tab.attribute(css(".mark", text: "101"), "style") == "top: 75%;"

    tab.click(css(".legend .series-2", text: "Bo"))
    expect tab.count(css("polyline.faint")) == 2 and tab.count(css(".series-2.faint")) == 0
  })
}

test "lines keep their colors when an earlier challenge is confirmed after theirs" {
  play(() => {
    (landlord, bo, di) = (open_season(), regular("Bo"), regular("Di"))
    earlier = game_after(regular("Ann"), bo, [101])
    beat(regular("Cy"), di)
    board = landlord.open_tab("/")
    before = ["Cy", "Di"].map(name => style_of(board, name))

    bo.send(Server.moves.confirm(earlier.seen()))
    expect becomes_true(2s, () => board.count(css("polyline")) == 4)
    season = di.open_tab("/seasons/1")
    for tab in [board, bo.open_tab("/"), season] {
      after = ["Cy", "Di", "Ann", "Bo"].map(name => style_of(tab, name))
      expect after[..2] == before and Set.of(after).size == 4
    }

    // Cy's game still comes second, along the chart and in the results.
    expect board.attribute(css("polyline.{before[0]}"), "points") == "0,30 1,30 2,0 2,0"
    season.click("Results")
    expect season.texts(css(".row-link")) == ["Cy", "Ann"]
  })
}

// There are eight colors, so this many players need dashes too.
const player_count = 12

type Pick = u8 where it < player_count

// After a short step back the server's time stands still, and after a long one it goes back too.
type Event = play_game(Pick, Pick) | confirm(Pick) | set_clock_back(is_long: Bool)
type Events = List<Event> where it.size <= 12

test "a line keeps its color and dashes, in whatever order games are confirmed" (events: Events) {
  set_time_limit(10m)
  play(() => {
    landlord = open_season()
    var free = List.filled_by(player_count, i => regular("p{i}"))
    var waiting = List<Fixture>(), styles = Map<Text, Text>()
    tab = landlord.open_tab("/")

    (opening, closing) = (List.filled(5, Event.play_game(0, 0)), List.filled(6, Event.confirm(0)))
    for event in opening + events + closing {
      match event {
        :play_game(first, second) => {
          if free.is_empty() { continue }
          home = free.remove(Int(first) % free.size)
          away = free.remove(Int(second) % free.size)
          fixture = game_after(home, away, [])
          home.send(Server.moves.throw(fixture.seen(), fixture.left().0))
          waiting.push(fixture)
        }
        :confirm(pick) => {
          if waiting.is_empty() { continue }
          fixture = waiting.remove(Int(pick) % waiting.size)
          landlord.send(Server.moves.confirm(fixture.seen()))
          free += [fixture.home, fixture.away]
          expect_same_styles(tab, edit styles)
        }
        :set_clock_back(is_long) => move_clock(if is_long { -10m } else { -50s })
      }
    }

    expect styles.size >= 10 and Set.of(styles.values()).size == styles.size
  })
}

// `styles` has the style that each player's line was first seen with.
fn expect_same_styles(tab: BrowserTab, edit styles: Map<Text, Text>) {
  wait(2s)
  for name in tab.texts(css(".legend button")) {
    style = style_of(tab, name)
    expect styles.get_or_insert(name, style) == style
  }
}

// The names on the history chart that are shown as picked, and those whose lines are faded.
fn picked_and_faded(tab: BrowserTab) -> (List<Text>, List<Text>) {
  var faded = List<Text>()
  for i, name in tab.texts(css(".legend button")) {
    if tab.count(css("polyline.faint:nth-of-type({i + 1})")) > 0 { faded.push(name) }
  }

  (tab.texts(css(".legend [aria-pressed=true]")), faded)
}

test "a name that's picked on an open board doesn't fade the next season's lines" {
  play(() => {
    (lee, cy, di) = (open_season(), regular("Cy"), regular("Di"))
    beat(regular("Ann"), regular("Bo"))
    tab = cy.open_tab("/")
    tab.click(css(".legend button", text: "Ann"))
    expect picked_and_faded(tab) == (["Ann"], ["Bo"])

    lee.send(Server.seasons.end(1))
    _ = open_season("Spring")
    beat(cy, di)
    expect becomes_true(2s, () => tab.texts(css(".legend button")).sorted() == ["Cy", "Di"])
    expect tab.count(css("polyline")) == 2 and picked_and_faded(tab) == ([], [])
    tab.click(css(".legend button", text: "Di"))
    expect picked_and_faded(tab) == (["Di"], ["Cy"])
  })
}

type Seat = Int where 0 <= it < 4
type Happening = win(Seat, Seat) | press(Seat) | new_season
type Happenings = List<Happening> where it.size <= 8

test "lines fade just while another name on that chart is shown as picked" (drawn: Happenings) {
  set_time_limit(5m)
  play(() => {
    (lee, players) = (open_season(), ["Ann", "Bo", "Cy", "Di"].map(name => regular(name)))
    tab = lee.open_tab("/")
    var season = 1, chosen = List<Text>()
    for happening in [Happening.win(0, 1), Happening.press(0)] + drawn + [Happening.win(2, 3)] {
      match happening {
        :win(winner, loser) => if winner != loser { beat(players[winner], players[loser]) }
        :press(seat) => {
          name = tab.texts(css(".legend button")).get(seat) else continue
          tab.click(css(".legend button", text: name))
          chosen = if chosen.has(name) { [] } else { [name] }
        }
        :new_season => {
          lee.send(Server.seasons.end(season))
          _ = open_season()
          season += 1
          chosen = []
        }
      }

      wait(2s)
      others = tab.texts(css(".legend button")).filter(name => not chosen.has(name))
      expect picked_and_faded(tab) == (chosen, if chosen.is_empty() { [] } else { others })
    }
  })
}
