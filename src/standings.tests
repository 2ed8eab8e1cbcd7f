// Who leads a season or wins it, as the page shows them.
import test_tabs { css }
import server/scenarios
import ./helpers { beat, id_of, open_season, regular, short_season, signed_in, test_limits }
import ./main { play }
import ./people
import ./screen_helpers { rows }
import ./seasons

with scenarios, test_tabs

test "the longest start takes the title, and equal starts share it" {
  play(() => {
    (landlord, ann, bo, cy) = (open_season(), regular("Ann"), regular("Bo"), regular("Cy"))
    beat(cy, bo)
    beat(ann, bo)
    landlord.send(Server.seasons.end(1))
    tab = bo.open_tab("/")
    expect tab.texts(css(".plaque")) == ["Joint champions Ann and Cy on 131"]
    expect tab.texts(css(".rung")) == ["1 Ann 131 W", "1 Cy 131 W", "3 Bo 81 LL"]
  })
}

test "nobody takes the title by staying away while the others' starts fall" {
  play(() => {
    (landlord, ann, bo) = (signed_in("landlord"), regular("Ann"), regular("Bo"))
    limits = Limits { ..test_limits, win_step: 5 }
    landlord.send(Server.seasons.open(seasons.Terms { name: "Winter", limits }))
    beat(ann, bo)
    beat(bo, ann)
    expect landlord.open_tab("/").texts(css(".plaque")) == ["Joint leaders Ann and Bo on 91"]
  })
}

test "someone who is barred keeps the place that they've played for" {
  play(() => {
    (landlord, ann, bo) = (open_season(), regular("Ann"), regular("Bo"))
    beat(ann, bo)
    landlord.send(Server.people.set_disabled(id_of(ann), true))
    expect bo.open_tab("/").texts(css(".rung"))[0] == "1 Ann 131 W"
  })
}

test "a season's champion and results stay as they were while the next is played" {
  play(() => {
    landlord = short_season()
    landlord.send(Server.seasons.end(1))
    _ = open_season("Spring")
    landlord.send(Server.seasons.end(2))
    _ = open_season("Summer")
    beat(regular("Di"), signed_in("cy"))

    tab = landlord.open_tab("/seasons")
    expect tab.texts(css(".honors span")) == ["Summer", "Spring", "Winter"]
    expect tab.texts(css(".honors b")) == ["Still to be won", "No games were played", "Cy, 146"]
    tab.visit("/seasons/1")
    expect tab.texts(css(".plaque")) == ["Champion Cy on 146"] and rows(tab).size == 3
    tab.visit("/seasons/3?show=results")
    expect tab.texts(css(".plaque")) == ["Leader Di on 131"] and rows(tab).size == 1
    tab.visit("/seasons/4")
    expect tab.is_visible("There's no such season.")
  })
}
