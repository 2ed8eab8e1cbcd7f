// A season's league table and its results, read back from the page.
import test_tabs { BrowserTab, css }
import server/scenarios { TestClient, wait }
import ../share/darts { Total }
import ./helpers { beat, double_limits, game_after, open_season, regular, short_season }
import ./main { play }
import ./moves
import ./people
import ./screen_helpers { rows }
import ./seasons

with scenarios, test_tabs

test "the table counts a bust as no points, and leaves out a game that was called off" {
  play(() => {
    tab = short_season().open_tab("/")
    tab.click("Averages and results")

    // Cy threw 101 and 116. Ann threw 60, a bust, 41 and 85. Bo threw 26, 45 and 86.
    // Ann's 101 isn't a finish, since that game was called off.
    expect rows(tab) == [
      "Cy|1|146|3|2|1|108.5|116|116",
      "Ann|2|116|2|1|1|46.5|85|41",
      "Bo|3|101|3|1|2|52.3|86|86",
      "Landlord||101|0|0|0|||",
    ]
  })
}

// Everyone that the league table's buttons lead to, from its first page to its last.
fn names_within_reach(tab: BrowserTab) -> List<Text> {
  while can_press(tab, "Previous page") { tab.click("Previous page") }
  var found = tab.texts(css(".player"))
  while can_press(tab, "Next page") {
    tab.click("Next page")
    found += tab.texts(css(".player"))
  }

  found.sorted()
}

fn can_press(tab: BrowserTab, label: Str) -> Bool {
  tab.is_visible(label) and not tab.is_disabled(label)
}

fn invite_many(landlord: TestClient, count: Int) {
  for i in 0..count {
    landlord.send(Server.people.invite("idle{i}", "idle{i}@example.com", :regular))
  }
}

test "a table that's open at 10 rows a page keeps everyone within reach when the season ends" {
  set_time_limit(2m)
  play(() => {
    (landlord, played) = (open_season(), List.filled_by(14, i => Text("p{i}")))
    players = played.map(name => regular(name))
    for pair in players.chunks(2) { beat(pair[0], pair[1]) }
    invite_many(landlord, 13)
    tabs = players[..2].map(player => player.open_tab("/seasons/1"))
    for tab in tabs { tab.type("Rows per page", "10") }
    tabs[1].click("Page 3")
    expect tabs[0].is_visible("1–10 of 28") and tabs[1].is_visible("21–28 of 28")

    landlord.send(Server.seasons.end(1))
    wait(2s)
    expect tabs[0].is_visible("1–10 of 14") and tabs[1].is_visible("11–14 of 14")
    for tab in tabs { expect names_within_reach(tab) == played.sorted() }
  })
}

test "whatever page and page size are chosen, everyone who's left in the table is within reach" {
  set_time_limit(5m)
  play(() => {
    landlord = open_season()
    invite_many(landlord, 27)
    tab = landlord.open_tab("/seasons/1")
    tab.type("Rows per page", each("10", "25", "50"))
    for _ in 0..each(0, 2) {
      if can_press(tab, "Next page") { tab.click("Next page") }
    }

    var listed = landlord.send(Server.people.list())
    for count in [26, 25, 21, 20, 11, 10, 1] {
      for person in listed[count..] { landlord.send(Server.people.withdraw(person.id)) }
      listed.truncate(count)
      wait(2s)
      expect tab.count(css(".player")) > 0
      expect names_within_reach(tab) == listed.map(person => Text(person.name)).sorted()
    }
  })
}

test "the results are listed newest first, and each leads to its game" {
  play(() => {
    tab = short_season().open_tab("/seasons/1")
    tab.click("Results")
    expect rows(tab).map(row => Text(row.cut_last('|').0))
      == ["Cy|116|Bo|116|1|116", "Bo|86|Cy|131|1|86", "Cy|101|Ann|46|1|101", "Ann|101|Bo|30|3|41"]
    tab.click(css("a.row-link", text: "Ann"))
    expect tab.texts(css(".next-starts li")) == ["Ann 101 → 131", "Bo 101 → 86"]
  })
}

test "a best finish is the highest of that season's, and each result shows its double" {
  play(() => {
    (landlord, ann, bo) = (open_season(), regular("Ann"), regular("Bo"))
    for _ in 0..2 { beat(ann, bo) }
    landlord.send(Server.seasons.end(1))
    _ = open_season("Spring", double_limits)
    for (set_up, finish, bed) in [(21, 80, 20), (99, 32, 16)] {
      fixture = game_after(ann, bo, [Total(set_up), 0])
      expect fixture.try_throw(finish, :hit(:bed(bed))) == ""
      bo.send(Server.moves.confirm(fixture.seen()))
    }

    tab = bo.open_tab("/seasons/2")
    expect rows(tab)[..2] == ["Ann|1|151|2|2|0|58.0|99|80", "Bo|2|81|2|0|2|0.0|0|"]
    tab.click("Results")
    expect tab.texts(css("tbody td:nth-child(6)")) == ["32 on D16", "80 on D20"]
  })
}
