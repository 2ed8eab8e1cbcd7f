// The screens on a small phone, and at other widths. These run in Chromium, since they measure the
// layout.
import calls { Edit }
import test_tabs { BrowserTab, css }
import server/scenarios { TestClient }
import ../share/darts { Total }
import ./account { UserName }
import ./handicap { Limits }
import ./helpers {
  beat, carried_spring, challenged, double_limits, Fixture, game_after, id_of, in_spring,
  open_season, regular,
}
import ./main { play }
import ./moves
import ./screen_helpers { enter, watch }
import ./seasons

with scenarios, test_tabs

const phone_width = 360

fn on_phone(person: TestClient, address: Str) -> BrowserTab {
  tab = person.open_tab(address)
  tab.resize(phone_width, 740)
  tab
}

fn regular_called(account_name: UserName, name: UserName) -> TestClient {
  person = regular(account_name)
  _ = person.send(Server.account.rename(Edit.of(account_name, name)))
  person
}

test "a phone shows all of the league table's figures, with none off to the side" {
  set_time_limit(2m)
  play(() => {
    landlord = open_season()
    beat(regular("Ann"), regular("Bo"))
    tab = on_phone(landlord, "/seasons/1")
    cells = css("tbody tr:first-child td")
    expect tab.texts(cells) == ["Ann", "1", "131", "1", "1", "0", "101.0", "101", "101"]
    expect tab.bounding_boxes(cells).count(cell => cell.x + cell.width <= F64(phone_width)) == 9
  })
}

test "a phone shows all 21 doubles at once, each big enough to tap" {
  set_time_limit(2m)
  play(() => {
    (_, ann, bo) = (open_season(limits: double_limits), regular("Ann"), regular("Bo"))
    tab = on_phone(ann, "/games/{game_after(ann, bo, [51, 100]).id}")
    enter(tab, 50)
    (keys, nav) = (tab.bounding_boxes(css(".doubles button")), tab.bounding_box(css("nav")))
    expect keys.size == 21 + 2 and not tab.overflows_horizontally(css("html"))
    expect keys.all(key => key.width >= 44.0 and key.height >= 44.0 and key.y + key.height <= nav.y)
  })
}

// These run from a small phone, through one that's on its side, to a laptop.
const widths = [320, phone_width, 560, 600, 660, 740, 768, 769, 900, 1024, 1280]

test "no table hides a column at any width, even with the widest names" {
  set_time_limit(5m)
  play(() => {
    landlord = open_season(limits: double_limits)
    fixture =
      game_after(regular_called("ann", "W".repeat(30)), regular_called("bo", "M".repeat(30)), [])
    expect fixture.try_throw(101, :hit(:bed(20))) == ""
    landlord.send(Server.moves.confirm(fixture.seen()))
    var cut_off = List<Text>()
    for address in ["/seasons/1", "/seasons/1?show=results"] {
      tab = landlord.open_tab(address)
      for width in widths {
        tab.resize(width, 740)
        card = tab.bounding_box(css(".card:has(table)"))
        edge = tab.bounding_boxes(css("tbody td")).map(cell => cell.x + cell.width).max()
          else panic("it has no cells")
        if edge > card.x + card.width { cut_off.push("{address} at {width}") }
      }
    }

    expect cut_off == []
  })
}

test "every screen fits a phone, with the widest names that are allowed" {
  set_time_limit(5m)
  play(() => {
    landlord = open_season("W".repeat(40))
    players = ["a", "b", "c", "d"].map(letter => regular_called(letter, "W".repeat(29) + letter))
    finished = game_after(players[0], players[1], [101])
    players[1].send(Server.moves.confirm(finished.seen()))
    won = game_after(players[0], players[1], [131])
    players[1].send(Server.moves.ask_to_stop(won.seen()))
    games = [finished, won, challenged(players[2], players[3])].map(game => "/games/{game.id}")

    tab = on_phone(landlord, "/")
    others: List<Text> = [
      "/", "/seasons", "/seasons/1", "/seasons/1?show=results", "/landlord", "/people", "/account",
    ]
    var too_wide = List<Text>()
    for address in games + others {
      tab.visit(address)
      if tab.overflows_horizontally(css("html")) { too_wide.push(address) }
    }

    expect too_wide == []
  })
}

test "the screens that name where starts came from fit a phone, with the widest season's name" {
  set_time_limit(2m)
  play(() => {
    landlord = open_season("W".repeat(40))
    beat(regular("Ann"), regular("Bo"))
    landlord.send(Server.seasons.end(1))
    _ = open_season("Spring", carried_spring)
    tab = on_phone(landlord, each("/", "/seasons/2", "/landlord"))
    expect tab.screen().contains("W".repeat(40)) and not tab.overflows_horizontally(css("html"))
  })
}

test "the two cards on the landlord's season screen line up" {
  set_time_limit(2m)
  play(() => {
    cards = open_season().open_tab("/landlord").bounding_boxes(css("main .card"))
    expect cards.size == 2 and (cards[0].x, cards[0].width) == (cards[1].x, cards[1].width)
  })
}

test "cards that are one above another are the same width, on every screen that has several" {
  set_time_limit(5m)
  play(() => {
    landlord = open_season()
    beat(regular("Ann"), regular("Bo"))
    var ragged = List<Text>()
    for address in ["/", "/seasons/1", "/landlord", "/people", "/account"] {
      tab = landlord.open_tab(address)
      for width in widths {
        tab.resize(width, 740)
        cards = tab.bounding_boxes(css("main .card"))
        if cards.any(a => cards.any(b => a.x == b.x and a.width != b.width)) {
          ragged.push("{address} at {width}")
        }
      }
    }

    expect ragged == []
  })
}

// How far down the page each of a side's chalked totals is.
fn chalk_heights(tab: BrowserTab, side: Str) -> List<F64> {
  tab.bounding_boxes(css("ol.{side} li b")).map(total => total.y)
}

test "each round's two turns are level, however many busts have their reasons shown" {
  set_time_limit(5m)
  play(() => {
    inn = in_spring(Limits { ..carried_spring, finish: :double_from(131) })
    fixture = game_after(inn.cy, inn.ed, [130, 110, 99, 0, 45, 0, 31, 0])
    tab = watch(inn.ed, fixture)
    for width in widths {
      tab.resize(width, 740)
      expect tab.texts(css(".why"))
        == ["it would leave 1", "it would go below zero", "it would leave 1"]
      expect chalk_heights(tab, "home").size == 4
      expect chalk_heights(tab, "home") == chalk_heights(tab, "away")

      // A reason has room of its own, above the next round.
      (reasons, next) = (tab.bounding_boxes(css(".why")), chalk_heights(tab, "home"))
      expect reasons.all(reason => reason.height > 0.0)
      expect reasons[0].y + reasons[0].height <= next[1]
      expect reasons[1].y + reasons[1].height <= next[3]
    }
  })
}

test "rounds are level when the challenger throws second, and the last is half played" {
  set_time_limit(5m)
  play(() => {
    (_, ann, bo) = (open_season(limits: double_limits), regular("Ann"), regular("Bo"))
    fixture = Fixture {
      id: ann.send(Server.moves.challenge(id_of(bo), :away)),
      home: ann,
      away: bo,
    }

    bo.send(Server.moves.accept(fixture.seen()))
    for total in [140, 1, 100, 99, 0] { expect fixture.try_throw(Total(total)) == "" }
    tab = watch(ann, fixture)
    for width in widths {
      tab.resize(width, 740)
      away = chalk_heights(tab, "away")
      expect away.size == 3 and away[0] < away[1] < away[2]
      expect chalk_heights(tab, "home") == away[..2]
    }
  })
}
