import calls { Edit }
import server/scenarios { TestClient }
import ./account { signed_in, UserName }
import ./helpers { id_of, regular }
import ./main { play }
import ./people

const taken = "Someone here already goes by that name. Try a nickname."
const hidden = "That name has hidden characters. Type it again."
const no_letter = "A name needs at least one letter or digit."

fn name_of(person: TestClient) -> UserName { person.send(Server.account.me()).name }

// Returns what they're told, or "" if the name is saved as it was typed.
fn take_name(person: TestClient, name: UserName) -> Text {
  _ = person.send(Server.account.rename(Edit.of(name_of(person), name))) catch error {
    return error.message
  }

  expect name_of(person) == name
  ""
}

test "nobody takes or is given a name that reads as another, or as nothing" with scenarios {
  play(() => {
    (lee, _, ed) = (signed_in("landlord"), regular("Ann"), regular("Ed"))
    (name, reason) = each(
      ("A\u{200a}nn", taken),
      ("Ann\u{fff9}", taken),
      ("An n", taken),
      ("Ann!", taken),
      ("\u{fff9}", hidden),
      ("!!!", no_letter),
    )
    expect take_name(ed, name) == reason
    giving = Server.people.rename(id_of(ed), Edit.of("Ed", name))
    expect lee.send(giving) fails error and error.message == reason
    expect name_of(ed) == "Ed"
  })
}

test "a digit makes a different name, and anyone may respace their own" with scenarios {
  play(() => {
    (ann, ed) = (regular("Ann"), regular("Ed"))
    expect take_name(ed, "Ann 2") == "" and take_name(ann, "An n") == ""
  })
}

test "accents and vowel signs tell names apart, and Turkish capitals don't" with scenarios {
  play(() => {
    (first, second, told) = each(
      ("Işık", "IŞIK", taken),
      ("İpek", "ipek", taken),
      ("Jose", "José", ""),
      ("राम", "रीमा", ""),
    )
    expect take_name(regular("Ann"), first) == "" and take_name(regular("Ed"), second) == told
  })
}
