// The screens on a small phone. These run in Chromium, since they measure the layout.
import calls { Edit }
import test_tabs { BrowserTab, css }
import server/scenarios { TestClient }
import ./account { UserName }
import ./helpers { beat, game_after, open_season, regular }
import ./main { play }

with scenarios, test_tabs

const phone_width = 360

fn on_phone(person: TestClient, address: Str) -> BrowserTab {
  tab = person.open_tab(address)
  tab.resize(phone_width, 740)
  tab
}

fn regular_called(account_name: UserName, name: UserName) -> TestClient {
  person = regular(account_name)
  _ = person.send(Server.account.rename(Edit.of(account_name, name)))
  person
}

test "a long name leaves room for the league table's figures, which scroll behind it" {
  set_time_limit(2m)
  play(() => {
    landlord = open_season()
    beat(regular_called("ann", "Annabel Cholmondeley Warburton"), regular("Bo"))
    names = on_phone(landlord, "/seasons/1").bounding_box(css("thead th:first-child"))
    expect names.width <= F64(phone_width) * 0.4
  })
}
