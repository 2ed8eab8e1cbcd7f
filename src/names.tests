import calls { Edit }
import server/scenarios { TestClient }
import ./account { UserName }
import ./helpers { id_of, refusal, regular, signed_in }
import ./main { play }
import ./people
import ./state { chars_with }

const taken = "Someone here already goes by that name. Try a nickname."
const hidden = "That name has hidden characters. Type it again."
const no_letter = "A name needs at least one letter or digit."

fn name_of(person: TestClient) -> UserName { person.send(Server.account.me()).name }

// Returns what they're told, or "" if the name is saved as it was typed.
fn take_name(person: TestClient, name: UserName) -> Text {
  told = refusal(person, Server.account.rename(Edit.of(name_of(person), name)))
  if told == "" { expect name_of(person) == name }
  told
}

test "nobody takes or is given a name that reads as another, or as nothing" with scenarios {
  play(() => {
    (lee, _, ed) = (signed_in("landlord"), regular("Ann"), regular("Ed"))
    (name, reason) = each(
      ("A\u{200a}nn", taken),
      ("Ann\u{fff9}", taken),
      ("An n", taken),
      ("Ann!", taken),
      ("\u{fff9}", hidden),
      ("!!!", no_letter),
    )
    expect take_name(ed, name) == reason
    giving = Server.people.rename(id_of(ed), Edit.of("Ed", name))
    expect lee.send(giving) fails error and error.message == reason
    expect name_of(ed) == "Ed"
  })
}

test "a digit makes a different name, and anyone may respace their own" with scenarios {
  play(() => {
    (ann, ed) = (regular("Ann"), regular("Ed"))
    expect take_name(ed, "Ann 2") == "" and take_name(ann, "An n") == ""
  })
}

test "accents and vowel signs tell names apart, and Turkish capitals don't" with scenarios {
  play(() => {
    (first, second, told) = each(
      ("Işık", "IŞIK", taken),
      ("İpek", "ipek", taken),
      ("Jose", "José", ""),
      ("राम", "रीमा", ""),
    )
    expect take_name(regular("Ann"), first) == "" and take_name(regular("Ed"), second) == told
  })
}

// ## Every character

// Unicode files these as letters or marks, but they're drawn as gaps.
const gaps = ['\u{13441}', '\u{13442}', '\u{16fe4}']

fn is_readable(name: Str) -> Bool {
  check_readable(name) catch _ { return false }
  true
}

test "a character makes a name, or a different one, just if it's a visible letter or digit" {
  set_time_limit(5m)
  (unseen, marks) =
    (Set.of(chars_with("Default_Ignorable_Code_Point") + gaps), Set.of(chars_with("M")))
  letters_and_digits = Set.of(chars_with("L") + chars_with("Nd"))
  in_use = ["L", "M", "N", "P", "S", "Z", "Cc", "Cf"].flat_map(category => chars_with(category))
  private_or_unassigned = ['\u{378}', '\u{e000}', '\u{e0fff}', '\u{10ffff}']
  for char in in_use + private_or_unassigned {
    counts = letters_and_digits.has(char) and not unseen.has(char)
    is_accent =
      marks.has(char) and not unseen.has(char) and unicode.category(char) is not :enclosing_mark
    expect (char, is_readable("{char}")) == (char, counts)
    expect (char, key_of("A{char}nn") != key_of("Ann")) == (char, counts or is_accent)
  }
}

test "no letter's capital makes a different name" {
  for char in chars_with("Cased") {
    name: Text = "A{char}n"
    expect key_of(unicode.upper(name)) == key_of(name)
      and key_of(unicode.lower(name)) == key_of(name)
  }
}

test "an accent that's on no letter doesn't make a different name" {
  expect key_of(each("\u{301}Ann", "Ann!\u{301}", "Ann≠")) == key_of("Ann")
  expect key_of(each("Ann 2\u{301}", "Ann 2\u{fe0f}\u{20e3}")) == key_of("Ann 2")
}

// What told names apart before only letters and digits did.
fn earlier_key(name: Str) -> Text {
  var visible = ""
  for char in name.chars {
    if not unicode.is_default_ignorable(char) { visible.push_char(char) }
  }

  unicode.name_key(unicode.words(visible.replace("\u{2800}", " ")).join(" "))
}

// These change, or change places, when they're folded or normalized.
const awkward = "aIİıßΣᾳᾼ≠2 \u{200a}\u{200b}\u{2800}\u{fff9}\u{34f}\u{301}\u{307}\u{323}\u{345}"

test "names that used to count as the same still do" (picks: List<u8>) {
  var choices = List<Char>(), name = ""
  for char in awkward.chars { choices.push(char) }
  for pick in picks { name.push_char(choices[Int(pick) % choices.size]) }
  expect key_of(earlier_key(name)) == key_of(name)
}
