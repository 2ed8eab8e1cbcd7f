// What becomes of an invitation when its sender stops being a landlord.
import calls { ExportCall }
import test_tabs { css }
import server/scenarios { anonymous, becomes_true, checkpoint, kill, start, TestClient }
import ./account { joined, mailed_code, signed_in }
import ./board
import ./helpers { id_of, landlord_called, open_season, refusal }
import ./main { play }
import ./people
import ./reset
import ./roles { Role }

with scenarios

fn inviting(name: Str, role: Role) -> ExportCall<()> {
  Server.people.invite(name, "{name.lower_ascii()}@example.com", role)
}

// Returns the code in the link that they're mailed.
fn invite(sender: TestClient, name: Str, role: Role) -> Text {
  since = checkpoint()
  sender.send(inviting(name, role))
  mailed_code(name, since)
}

// Follows a link, and returns whether it worked.
fn accepts(code: Str) -> Bool {
  anonymous().send(Server.reset.set_password(code, "a-password")) catch error {
    expect error.code == "bad-link"
    return false
  }

  true
}

fn listed(landlord: TestClient) -> List<Text> {
  landlord.send(Server.people.list()).map(person => person.name).sorted()
}

fn on_board(viewer: TestClient) -> List<Text> {
  viewer.send(Server.board.regulars()).map(regular => regular.name)
}

test "barring a landlord withdraws their unused invitations for good" with test_tabs {
  play(() => {
    (lee, mo) = (open_season(), landlord_called("Mo"))
    mo_id = id_of(mo)
    (max, nia) = (invite(mo, "Max", :landlord), invite(mo, "Nia", :regular))
    expect accepts(invite(mo, "Gus", :regular))
    flo = invite(lee, "Flo", :regular)

    (office, board) = (lee.open_tab("/people"), signed_in("gus").open_tab("/"))
    expect office.is_visible("More for Max") and board.count(css(".rung")) == 6
    office.click("More for Mo")
    office.click("Bar")
    expect not accepts(max) and not accepts(nia) and accepts(flo)
    expect office.texts(css("li small"))
      == ["flo@example.com", "gus@example.com", "landlord@example.com", "mo@example.com"]
    expect becomes_true(2s, () => board.texts(css(".rung .name")) == ["Flo", "Gus", "Landlord"])
    expect signed_in("gus").send(Server.account.me()).role is :regular

    lee.send(Server.people.set_disabled(mo_id, false))
    expect not accepts(max) and listed(lee) == ["Flo", "Gus", "Landlord", "Mo"]

    // Their names and addresses are free.
    for name in ["Max", "Nia"] {
      expect joined(name).send(Server.account.me()).role is :newcomer
    }
  })
}

test "demoting a landlord withdraws the invitations that they sent last, after a restart too" {
  play(() => {
    (lee, mo) = (signed_in("landlord"), landlord_called("Mo"))
    (max, first_nia) = (invite(mo, "Max", :landlord), invite(mo, "Nia", :regular))
    nia = invite(lee, "Nia", :regular)
    kill()
    start([])
    lee.send(Server.people.set_role(id_of(mo), :regular))
    expect not accepts(max) and not accepts(first_nia) and accepts(nia)
    expect on_board(lee) == ["Landlord", "Mo", "Nia"]
  })
}
