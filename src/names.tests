// Which names are refused, as someone else's or as unreadable, however a name is taken or given.
import calls { Edit }
import tasks
import test_tabs { BrowserTab, css, open_tab }
import server/scenarios { anonymous, checkpoint, TestClient }
import ./account { UserName }
import ./helpers {
  id_of, joined, landlord_called, mailed_code, person_listed, post_join, refusal, regular,
  signed_in, try_renaming,
}
import ./main { play }
import ./people
import ./screen_helpers { begin_renaming, join_by_form, save_name }
import ./state { empty_pub }

const taken = "Someone here already goes by that name. Try a nickname."
const hidden = "That name has hidden characters. Type it again."
const no_letter = "A name needs at least one letter or digit."

fn name_of(person: TestClient) -> UserName { person.send(Server.account.me()).name }

// Returns what they're told, or "" if the name is saved as it was typed.
fn take_name(person: TestClient, name: UserName) -> Text {
  told = refusal(person, Server.account.rename(Edit.of(name_of(person), name)))
  if told == "" { expect name_of(person) == name }
  told
}

// ## Through the server

test "nobody takes or is given a name that reads as another, or as nothing" with scenarios {
  play(() => {
    (lee, _, ed) = (signed_in("landlord"), regular("Ann"), regular("Ed"))
    (name, reason) = each(
      ("A\u{200a}nn", taken),
      ("Ann\u{fff9}", taken),
      ("An n", taken),
      ("Ann!", taken),
      ("Ann²", taken),
      ("Ann 🎯", taken),
      ("\u{fff9}", hidden),
      ("!!!", no_letter),
      ("①", no_letter),
    )
    expect take_name(ed, name) == reason
    giving = Server.people.rename(id_of(ed), Edit.of("Ed", name))
    expect lee.send(giving) fails error and error.message == reason
    expect name_of(ed) == "Ed"
  })
}

test "a digit makes a different name, and anyone may respace their own" with scenarios {
  play(() => {
    (ann, ed) = (regular("Ann"), regular("Ed"))
    expect take_name(ed, "Ann 2") == "" and take_name(ann, "An n") == ""
  })
}

test "a name can be all digits, or have a look-alike letter from another alphabet" with scenarios {
  play(() => {
    (_, ed) = (regular("Ann"), regular("Ed"))
    expect take_name(ed, each("180", "\u{410}nn")) == ""
  })
}

test "accents and vowel signs tell names apart, and Turkish capitals don't" with scenarios {
  play(() => {
    (first, second, told) = each(
      ("Işık", "IŞIK", taken),
      ("İpek", "ipek", taken),
      ("Jose", "José", ""),
      ("राम", "रीमा", ""),
    )
    expect take_name(regular("Ann"), first) == "" and take_name(regular("Ed"), second) == told
  })
}

test "no two people have the same name, whether they join with it or change to it"
    with scenarios, test_tabs {
  play(() => {
    tab = joined("ann").open_tab("/account")
    tab.type("Name on the board", " LANDLORD ")
    tab.click("Save name")
    expect tab.is_visible(taken)
    tab.type("Name on the board", "Bo")
    tab.click("Save name")
    expect tab.has_text(css(".shell > header"), "Bo")

    second = open_tab("/", browser: "phone")
    join_by_form(second, "bo")
    expect second.is_visible(taken)
    second.type("Name", "Big Bo")
    second.click("Join")
    expect second.has_text(css(".shell > header"), "Big Bo")
  })
}

test "a name can't pass for another, be blank or reverse the figures after it" with scenarios {
  play(() => {
    landlord = signed_in("landlord")
    landlord.send(Server.people.invite("Big Bo", "bo@example.com", :regular))
    (name, reason) = each(
      ("Big  Bo", "already goes by that name"),
      ("Big Bo\u{200b}", "already goes by that name"),
      ("\u{200b}", "hidden characters"),
      ("Ann\u{202e}", "hidden characters"),
    )
    expect joined("ann").post_call(Server.account.rename(Edit.of("ann", name))).contains(reason)
    expect landlord.post_call(Server.people.invite(name, "cy@example.com", :regular))
      .contains(reason)

    since = checkpoint()
    _ = post_join("di", none)
    joining = Server.account.join(name, "di@example.com", "a-password", mailed_code("di", since))
    expect anonymous().post_call(joining).contains(reason)
  })
}

test "if two people are given the same name at once, only one gets it" with scenarios {
  play(() => {
    (landlord, mo) = (signed_in("landlord"), landlord_called("Mo"))
    (ann_id, bo_id) = (id_of(regular("Ann")), id_of(regular("Bo")))
    (first, second) = simulate(
      only: [],
      () => tasks.all(
        () => try_renaming(landlord, ann_id, "Ann", "Ace"),
        () => try_renaming(mo, bo_id, "Bo", "ACE"),
      ),
    )
    expect [first, second].sorted() == ["", taken]
  })
}

fn badges_of(office: BrowserTab, name: Str) -> List<Text> {
  office.texts(css("li:has([aria-label='More for {name}']) .badge"))
}

test "renaming a barred stranger frees their name, by the usual rules" with scenarios, test_tabs {
  play(() => {
    (lee, _) = (landlord_called("Lee"), joined("Dave"))
    lee.send(Server.people.set_disabled(person_listed(lee, "Dave").id, true))
    office = lee.open_tab("/people")
    begin_renaming(office, "Dave")
    save_name(office, "Stranger")
    expect badges_of(office, "Stranger") == ["Barred"]

    office.type("Their name", "Dave")
    office.type("Their email", "real-dave@example.com")
    office.click("Invite")
    expect badges_of(office, "Dave") == ["Invited"]

    begin_renaming(office, "Stranger")
    (name, reason) = each(
      (Text("DAVE"), taken),
      (Text(" "), "Enter a name of up to 30 characters."),
      ("x".repeat(31), "Enter a name of up to 30 characters."),
      (Text("Ed\u{202e}"), "That name has hidden characters. Type it again."),
    )
    save_name(office, name)
    expect office.has_text(css("dialog form"), reason)
    office.click("Cancel")
    expect office.is_visible("More for Stranger")
  })
}

// ## Every character

fn chars_with(property: Str) -> List<Char> {
  ranges = unicode.property_ranges(property) else panic("not a Unicode property")
  var found = List<Char>()
  for range in ranges.chunks(2) {
    for code in range[0]..=range[1] { found.push(Char(u32(code))) }
  }

  found
}

// Unicode files these as letters or marks, but they're drawn as gaps.
const gaps = ['\u{13441}', '\u{13442}', '\u{16fe4}']

fn is_readable(name: Str) -> Bool {
  check_readable(name) catch _ { return false }
  true
}

test "a character makes a name, or a different one, just if it's a visible letter or digit" {
  set_time_limit(5m)
  (unseen, marks) =
    (Set.of(chars_with("Default_Ignorable_Code_Point") + gaps), Set.of(chars_with("M")))
  letters_and_digits = Set.of(chars_with("L") + chars_with("Nd"))
  in_use = ["L", "M", "N", "P", "S", "Z", "Cc", "Cf"].flat_map(category => chars_with(category))
  private_or_unassigned = ['\u{378}', '\u{e000}', '\u{e0fff}', '\u{10ffff}']
  for char in in_use + private_or_unassigned {
    counts = letters_and_digits.has(char) and not unseen.has(char)
    is_accent =
      marks.has(char) and not unseen.has(char) and unicode.category(char) is not :enclosing_mark
    expect (char, is_readable("{char}")) == (char, counts)
    expect (char, key_of("A{char}nn") != key_of("Ann")) == (char, counts or is_accent)
  }
}

test "no name has a character that controls how the text around it is drawn" {
  var db = empty_pub()
  for control in chars_with("Bidi_Control") + chars_with("Cc") {
    expect db.set_name("ann", "Ann{control}") fails _
  }
}

test "no letter's capital makes a different name" {
  for char in chars_with("Cased") {
    name: Text = "A{char}n"
    expect key_of(unicode.upper(name)) == key_of(name)
      and key_of(unicode.lower(name)) == key_of(name)
  }
}

test "an accent that's on no letter doesn't make a different name" {
  expect key_of(each("\u{301}Ann", "Ann!\u{301}", "Ann≠")) == key_of("Ann")
  expect key_of(each("Ann 2\u{301}", "Ann 2\u{fe0f}\u{20e3}")) == key_of("Ann 2")
}

test "invisible characters are dropped before capitals are folded, and gaps afterward" {
  expect key_of("α\u{345}\u{200b}\u{301}") == key_of("α\u{345}\u{301}")
  expect key_of("α\u{345} \u{301}") == key_of("αι \u{301}")
}

// What told names apart before only letters and digits did.
fn earlier_key(name: Str) -> Text {
  var visible = ""
  for char in name.chars {
    if not unicode.is_default_ignorable(char) { visible.push_char(char) }
  }

  unicode.name_key(unicode.words(visible.replace("\u{2800}", " ")).join(" "))
}

// These change, or change places, when they're folded or normalized.
const awkward = "aIİıßΣᾳᾼ≠2 \u{200a}\u{200b}\u{2800}\u{fff9}\u{34f}\u{301}\u{307}\u{323}\u{345}"

test "names that used to count as the same still do" (picks: List<u8>) {
  var choices = List<Char>(), name = ""
  for char in awkward.chars { choices.push(char) }
  for pick in picks { name.push_char(choices[Int(pick) % choices.size]) }
  expect key_of(earlier_key(name)) == key_of(name)
}

// ## Disguises

const spaces = chars_with("White_Space") + ['\u{2800}']

// Most of the invisible code points are unassigned, and would crowd out those in use.
const invisibles = chars_with("Default_Ignorable_Code_Point")
  .filter(char => unicode.category(char) is not :unassigned)

const symbols = chars_with("P") + chars_with("S")

// These all differ in a letter, an accent or a digit. The last two need their invisible joiners.
const distinct_names: List<Text> = [
  "Big Bo",
  "Big Bo 2",
  "Zoë B",
  "Zoe B",
  "李 明",
  "Işık",
  "İpek",
  "राम",
  "रीमा",
  "Bo 👩\u{200d}🚒",
  "علی\u{200c}رضا",
]

// Ways to type a name differently that leave it the same name to a reader.
type Disguise =
  | capitals
  | turkish_capitals
  | split_accents
  | no_spaces
  | space(choice: u8, at: u8)
  | invisible(choice: u16, at: u8)
  | symbol(choice: u16, at: u8)

type Disguises = List<Disguise> where it.size <= 6  // More would seldom fit in a name.

fn Disguise.apply(self, name: Str) -> Text {
  match self {
    :capitals => unicode.upper(name)
    :turkish_capitals => unicode.upper(name.replace("i", "İ"))
    :split_accents => unicode.nfd(name)
    :no_spaces => name.replace(" ", "")
    :space(choice, at) => with_char(name, spaces[Int(choice) % spaces.size], at)
    :invisible(choice, at) => with_char(name, invisibles[Int(choice) % invisibles.size], at)
    :symbol(choice, at) => {
      // Among a letter's split accents, a symbol would take some of them from it.
      symbol = symbols[Int(choice) % symbols.size]
      if at % 2 == 0 { "{symbol}{name}" } else { "{name}{symbol}" }
    }
  }
}

fn with_char(name: Str, char: Char, at: u8) -> Text {
  head = name.first_bytes(Int(at) % (name.size + 1))
  "{head}{char}{name[head.size..]}"
}

test "a name is free just if its letters or digits differ from the rest" (disguises: Disguises) {
  var db = empty_pub()
  for name in distinct_names { db.set_name(name, name) }
  for name in distinct_names + [" "] {
    var typed = name
    for disguise in disguises { typed = disguise.apply(typed) }
    disguised = UserName.of(typed) else continue
    expect db.set_name("impostor", disguised) fails _
  }
}
