// What the tests share for working the page, and for reading it back.
import test_tabs { BrowserTab, css }
import server/scenarios { checkpoint, TestClient }
import ../share/joining { anyone_may_join }
import ./helpers { Fixture, mailed_code, regular }

// ## People

pub fn join_by_form(tab: BrowserTab, name: Str) {
  if not anyone_may_join {
    _ = regular(name)
    return sign_in_by_form(tab, name, "a-password")
  }

  tab.click("Create an account")
  tab.type("Email", "{name}@example.com")
  tab.type("Name", name)
  tab.type("Password", "a-password")
  since = checkpoint()
  tab.click("Join")
  tab.type("Code", mailed_code(name, since))
  tab.click("Join")
}

pub fn sign_in_by_form(tab: BrowserTab, name: Str, password: Str) {
  tab.type("Email", "{name}@example.com")
  tab.type("Password", password)
  tab.click("Sign in")
}

// This opens the dialog under People.
pub fn begin_renaming(office: BrowserTab, name: Str) {
  office.click("More for {name}")
  office.click("Rename")
}

pub fn save_name(office: BrowserTab, name: Str) {
  office.type("New name", name)
  office.click("Save name")
}

// ## Games

pub fn watch(person: TestClient, fixture: Fixture) -> BrowserTab {
  person.open_tab("/games/{fixture.id}")
}

pub fn enter(tab: BrowserTab, total: Int) {
  tab.type("Total for this turn", "{total}")
  tab.click("Enter")
}

// ## Tables and charts

// Each row of the screen's table, with "|" between its cells.
pub fn rows(tab: BrowserTab) -> List<Text> {
  tab.texts(css("tbody td")).chunks(tab.count(css("thead th"))).map(cells => cells.join("|"))
}

// Where the bar is drawn in this row of the board's chart, counting from 1.
pub fn bar(tab: BrowserTab, row: Int) -> Text? {
  tab.attribute(css(".rung:nth-child({row}) .bar"), "style")
}

// The classes that give a player's line and its key in the legend their color and dashes.
pub fn style_of(tab: BrowserTab, name: Str) -> Text {
  position = 1 + (tab.texts(css(".legend button")).find(name) else panic("they have no line"))
  line =
    tab.attribute(css("polyline:nth-of-type({position})"), "class") else panic("it has no class")
  key = tab.attribute(css(".legend button", text: name), "class") else panic("it has no class")
  expect key.ends_with(line)
  line
}
