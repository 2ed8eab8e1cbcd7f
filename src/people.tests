import tasks
import test_tabs { css }
import server/scenarios { becomes_true, checkpoint, wait }
import ./account
import ./helpers {
  game_after, id_of, joined, landlord_called, link_works, mailed_code, names_on_board, open_season,
  person_listed, regular, signed_in, try_renaming,
}
import ./main { play }
import ./moves
import ./screen_helpers { begin_renaming, save_name }
import ./seasons

test "the landlord invites another, demotes them, and bars them" with scenarios, test_tabs {
  play(() => {
    (office, since) = (signed_in("landlord").open_tab("/"), checkpoint())
    office.click("People")
    office.type("Their name", "ann")
    office.type("Their email", "ann@example.com")
    office.type("Their role", "landlord")
    office.click("Invite")
    expect link_works(mailed_code("ann", since))

    ann = signed_in("ann")
    expect ann.send(Server.people.list()).size == 2
    wait(1s)
    office.click("More for ann")
    office.click("Make regular")
    expect ann.send(Server.people.list()) fails e and e.kind is :forbidden
    office.click("More for ann")
    office.click("Bar")
    expect ann.send(Server.people.list()) fails e and e.kind is :signed_out
  })
}

test "a newcomer sees the board once the landlord lets them in" with scenarios, test_tabs {
  play(() => {
    tab = joined("ann").open_tab("/")
    expect tab.is_visible("You've joined. Now ask the landlord to let you in.")
    signed_in("landlord").open_tab("/people").click("Let ann in")
    expect becomes_true(15s, () => tab.title() == "The board")
  })
}

test "only those who are let in and not barred are on the board" with scenarios {
  play(() => {
    (landlord, ann_id, _) = (signed_in("landlord"), id_of(regular("ann")), joined("bo"))
    expect names_on_board(landlord) == ["ann", "Landlord"]
    landlord.send(Server.people.set_disabled(ann_id, true))
    landlord.send(Server.people.set_role(person_listed(landlord, "bo").id, :regular))
    expect names_on_board(landlord) == ["bo", "Landlord"]
    landlord.send(Server.people.set_disabled(ann_id, false))
    landlord.send(Server.people.set_role(person_listed(landlord, "bo").id, :newcomer))
    expect names_on_board(landlord) == ["ann", "Landlord"]
  })
}

test "a regular can't invite, let in or bar anyone" with scenarios {
  play(() => {
    (ann, _) = (regular("ann"), joined("bo"))
    bo_id = person_listed(signed_in("landlord"), "bo").id
    inviting = Server.people.invite("cy", "cy@example.com", :regular)
    expect ann.send(inviting) fails e and e.kind is :forbidden
    expect ann.send(Server.people.set_role(bo_id, :regular)) fails e and e.kind is :forbidden
    expect ann.send(Server.people.set_disabled(bo_id, true)) fails e and e.kind is :forbidden
  })
}

test "a landlord can bar another, even the first, but not themselves" with scenarios {
  play(() => {
    (ann, first) = (landlord_called("ann"), signed_in("landlord"))
    ann.send(Server.people.set_disabled(person_listed(ann, "landlord").id, true))
    expect first.send(Server.people.list()) fails e and e.kind is :signed_out
    expect ann.send(Server.people.set_disabled(id_of(ann), true)) fails e and e.kind is :forbidden
  })
}

// ## Renaming
// names.tests has which names may be given.

test "a landlord renames anyone, and the list of people is otherwise as it was" with scenarios {
  play(() => {
    (landlord, _, _, _) =
      (signed_in("landlord"), regular("regular"), landlord_called("deputy"), joined("newcomer"))
    landlord.send(Server.people.invite("invited", "invited@example.com", :regular))
    landlord.send(Server.people.set_disabled(id_of(regular("barred")), true))
    (before, name) = (
      landlord.send(Server.people.list()),
      each("regular", "deputy", "newcomer", "invited", "barred"),
    )

    expect try_renaming(landlord, person_listed(landlord, name).id, name, "Zed") == ""
    expect landlord.send(Server.people.list()) == before.map(person => if person.name == name {
      Person { ..person, name: "Zed" }
    } else {
      person
    })

    expect names_on_board(landlord).has("Zed") == (name is "regular" | "deputy" | "invited")
  })
}

test "only a landlord renames someone else, and only someone who's there" with scenarios {
  play(() => {
    (landlord, ann, dave) = (signed_in("landlord"), regular("Ann"), joined("Dave"))
    renaming = Server.people.rename(id_of(regular("Bo")), Edit.of("Bo", "Stranger"))
    for caller in [ann, dave] {
      expect caller.send(renaming) fails e and e.kind is :forbidden
    }

    landlord.send(Server.people.invite("Cy", "cy@example.com", :regular))
    cy_id = person_listed(landlord, "Cy").id
    landlord.send(Server.people.withdraw(cy_id))
    expect try_renaming(landlord, cy_id, "Someone who left", "Cy") == "There's no such person."
  })
}

test "if a landlord and a name's owner change it at once, one of them is refused" with scenarios {
  play(() => {
    (landlord, ann) = (signed_in("landlord"), regular("Ann"))
    ann_id = id_of(ann)
    (landlords, anns) = simulate(
      only: [],
      () => tasks.all(
        () => try_renaming(landlord, ann_id, "Ann", "Big Ann"),
        () => ann.post_call(Server.account.rename(Edit.of("Ann", "Annie"))),
      ),
    )

    name = ann.send(Server.account.me()).name
    if landlords == "" {
      expect anns.contains("changed_elsewhere") and name == "Big Ann"
    } else {
      expect landlords == renamed_meanwhile and anns.status() == 200 and name == "Annie"
    }
  })
}

test "an edit is refused if the name has changed since it began" with scenarios, test_tabs {
  play(() => {
    (office, ann) = (landlord_called("Lee").open_tab("/people"), regular("Ann"))
    wait(2s)
    begin_renaming(office, "Ann")
    if each(true, false) { office.type("New name", "Big") }
    _ = ann.send(Server.account.rename(Edit.of("Ann", "Annie")))
    wait(each(0s, 5s))  // The list behind the dialog may or may not have caught up.
    for _ in 0..2 {
      save_name(office, "Big Ann")
      expect office.is_visible(renamed_meanwhile) and ann.send(Server.account.me()).name == "Annie"
    }

    office.click("Cancel")
    begin_renaming(office, "Annie")
    expect office.value("New name") == "Annie"
    save_name(office, "Big Ann")
    expect ann.send(Server.account.me()).name == "Big Ann" and not office.is_visible("New name")
  })
}

test "every screen shows a new name, in an ended season too" with scenarios, test_tabs {
  play(() => {
    (landlord, ann, bo) = (open_season(), regular("Ann"), regular("Bo"))
    fixture = game_after(ann, bo, [101])
    bo.send(Server.moves.confirm(fixture.seen()))
    landlord.send(Server.seasons.end(1))
    tab = ann.open_tab("/")
    expect try_renaming(landlord, id_of(ann), "Ann", "Big Ann") == ""

    expect becomes_true(2s, () => tab.texts(css(".plaque")) == ["Champion Big Ann on 131"])
    expect tab.texts(css(".rung")) == ["1 Big Ann 131 W", "2 Bo 86 L"]
    expect tab.texts(css(".legend button")) == ["Big Ann", "Bo"]
    expect tab.has_text(css(".shell > header"), "Big Ann")
    tab.visit("/seasons")
    expect tab.texts(css(".honors b")) == ["Big Ann, 131"]
    tab.visit("/seasons/1")
    expect tab.texts(css(".player")) == ["Big Ann", "Bo"]
    tab.click("Results")
    tab.click(css(".row-link", text: "Big Ann"))
    expect tab.title() == "Big Ann v Bo"
  })
}
