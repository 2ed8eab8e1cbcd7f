// What the tests share: people, seasons and games that are set up by calling the server.
import calls { Edit, ExportCall, Seen }
import server/scenarios {
  anonymous, as_user, becomes_true, checkpoint, Checkpoint, last_as_reply, Reply, TestClient,
}
import ../share/darts { Total }
import ../share/doubles { Answer }
import ../share/joining { anyone_may_join }
import ./account { UserName }
import ./board
import ./game { Stamp }
import ./games { Details }
import ./handicap { Limits }
import ./moves
import ./people { Person }
import ./reset
import ./roles { Role }
import ./seasons { Terms }

// `Server.FILE.NAME(…)` makes the call that the page would. A client's `send` sends it and returns
// the result, or fails as it would on the page. `post_call` returns the whole reply.
//
// This returns what the caller is told, or "" if the call is accepted.
pub fn refusal<T: Owned>(caller: TestClient, call: ExportCall<T>) -> Text {
  _ = caller.send(call) catch error { return error.message }
  ""
}

// ## People

fn address_of(name: Str) -> Text { "{name.lower_ascii()}@example.com" }

// The settings in `play` add a landlord, who is `signed_in("landlord")`.
pub fn signed_in(name: Str) -> TestClient {
  signing_in = Server.account.sign_in("{name}@example.com", "a-password")
  as_user(name).with_login(anonymous().post_call(signing_in))
}

// Returns someone who has joined by themselves, and is waiting to be let in.
pub fn joined(name: Str) -> TestClient {
  if not anyone_may_join { return regular(name) }
  since = checkpoint()
  _ = post_join(name, none)
  as_user(name).with_login(post_join(name, mailed_code(name, since)))
}

pub fn post_join(name: Str, code: Text?) -> Reply {
  anonymous().post_call(Server.account.join(name, address_of(name), "a-password", code))
}

// Returns someone who has been invited by the first landlord, followed the link and signed in.
pub fn member(name: Str, role: Role) -> TestClient {
  landlord = signed_in("landlord")
  expect link_works(invite(landlord, name, role))
  person = signed_in(name)

  // The searches for bad requests take their ids from this list.
  expect not person_listed(landlord, name).is_invited
  person
}

pub fn regular(name: Str) -> TestClient { member(name, :regular) }
pub fn landlord_called(name: Str) -> TestClient { member(name, :landlord) }

// Returns the code in the link that they're mailed.
pub fn invite(sender: TestClient, name: Str, role: Role) -> Text {
  since = checkpoint()
  sender.send(Server.people.invite(name, address_of(name), role))
  mailed_code(name, since)
}

// Follows the link, which uses it up.
pub fn link_works(code: Str) -> Bool {
  anonymous().send(Server.reset.set_password(code, "a-password")) catch error {
    expect error.code == "bad-link"
    return false
  }

  true
}

// Returns the code in the newest mail to them, which starts with that or with a link that ends in
// it.
pub fn mailed_code(name: Str, since: Checkpoint) -> Text {
  to_them: Text = "MAIL {address_of(name)}"
  expect becomes_true(20s, () => not since.outgoing_calls(to_them).is_empty())
  line = copy last_as_reply(since.outgoing_calls(to_them)).body.lines()[0]
  Text(line.cut('#').1 else line)
}

pub fn id_of(person: TestClient) -> Text { person.send(Server.account.me()).id }

// Finds someone under People by the name that they began with, even if they can't sign in.
pub fn person_listed(landlord: TestClient, name: Str) -> Person {
  everyone = landlord.send(Server.people.list())
  copy (everyone.first_where(person => person.email == address_of(name)) else panic("not listed"))
}

pub fn names_on_board(viewer: TestClient) -> List<Text> {
  viewer.send(Server.board.regulars()).map(regular => regular.name)
}

// Renames someone else, and returns the `refusal`.
pub fn try_renaming(caller: TestClient, id: Str, from: UserName, to: UserName) -> Text {
  refusal(caller, Server.people.rename(id, Edit.of(from, to)))
}

// ## Seasons

// The steps differ, so that a test notices if one is used for the other. One turn can win a game.
pub const test_limits = Limits {
  shortest: 81,
  opening: 101,
  longest: 151,
  win_step: 30,
  loss_step: 15,
}

pub const double_limits = Limits { ..test_limits, finish: :double_for_all }

// Returns the landlord, who has opened a season.
pub fn open_season(name: Str = "Winter", limits: Limits = test_limits) -> TestClient {
  landlord = signed_in("landlord")
  landlord.send(Server.seasons.open(Terms { name, limits }))
  landlord
}

pub data Pub {
  lee: TestClient,
  ann: TestClient,
  bo: TestClient,
  cy: TestClient,
  di: TestClient,
  ed: TestClient,
}

// Winter has ended with Ann on 151, Bo on 81, Cy on 131 and Di on 86. Ed didn't play, and nor did
// Lee, the landlord.
pub fn after_winter() -> Pub {
  lee = open_season()
  _ = lee.send(Server.account.rename(Edit.of("Landlord", "Lee")))
  (ann, bo, cy, di) = (regular("Ann"), regular("Bo"), regular("Cy"), regular("Di"))
  for _ in 0..2 { beat(ann, bo) }
  beat(cy, di)
  lee.send(Server.seasons.end(1))
  Pub { lee, ann, bo, cy, di, ed: regular("Ed") }
}

pub const level_spring = Limits { ..test_limits, opening: 111 }
pub const carried_spring = Limits { ..level_spring, carries_starts: true }

pub fn in_spring(limits: Limits = carried_spring) -> Pub {
  inn = after_winter()
  _ = open_season("Spring", limits)
  inn
}

pub fn winter(limits: Limits = test_limits) -> Terms { Terms { name: "Winter", limits } }
pub fn spring(limits: Limits) -> Terms { Terms { name: "Spring", limits } }

// These edit the first season's limits and the second's, and return the `refusal`.
pub fn change_winter(caller: TestClient, was: Limits, now: Limits) -> Text {
  refusal(caller, Server.seasons.change(1, Edit.of(winter(was), winter(now))))
}

pub fn change_spring(caller: TestClient, was: Limits, now: Limits) -> Text {
  refusal(caller, Server.seasons.change(2, Edit.of(spring(was), spring(now))))
}

// ## Games

// A game that a test plays by calling the server. The home side throws first.
pub data Fixture { id: Text, home: TestClient, away: TestClient }

pub fn challenged(home: TestClient, away: TestClient) -> Fixture {
  Fixture { id: home.send(Server.moves.challenge(id_of(away), :home)), home, away }
}

pub fn game_after(home: TestClient, away: TestClient, totals: [Total]) -> Fixture {
  fixture = challenged(home, away)
  away.send(Server.moves.accept(fixture.seen()))
  for i, total in totals {
    thrower = if i % 2 == 0 { home } else { away }
    thrower.send(Server.moves.throw(fixture.seen(), total))
  }

  fixture
}

// The winner goes out in one turn, and the loser confirms it.
pub fn beat(winner: TestClient, loser: TestClient) {
  fixture = game_after(winner, loser, [])
  winner.send(Server.moves.throw(fixture.seen(), fixture.left().0))
  loser.send(Server.moves.confirm(fixture.seen()))
}

// Sends a turn from whoever is to throw. Returns why that's refused, or "" if it isn't.
pub fn Fixture.try_throw(self, total: Total, answer: Answer? = none) -> Text {
  thrower = if @details().summary.thrower == :away { @away } else { @home }
  refusal(thrower, Server.moves.throw(@seen(), total, answer))
}

pub fn Fixture.details(self) -> Details { @home.send(Server.games.details(@id)) }
pub fn Fixture.seen(self) -> Seen<Stamp> { Seen.of(@details().stamp) }

pub fn Fixture.left(self) -> (Int, Int) {
  scores = @details().summary.scores
  (scores.home.left, scores.away.left)
}

// Plays four games, and returns the landlord. Starts run from 81 to 151.
//
//                 Ann  Bo   Cy
//                 101  101  101
//   Ann beats Bo  131  86
//   Cy beats Ann  116       131
//   Bo beats Cy        116  116
//   Cy beats Bo        101  146
pub fn short_season() -> TestClient {
  (landlord, ann, bo, cy) = (open_season(), regular("Ann"), regular("Bo"), regular("Cy"))
  bo.send(Server.moves.confirm(game_after(ann, bo, [60, 26, 140, 45, 41]).seen()))
  landlord.send(Server.moves.call_off(game_after(ann, cy, [101]).seen()))
  landlord.send(Server.moves.confirm(game_after(ann, cy, [85, 101]).seen()))
  beat(bo, cy)
  beat(cy, bo)
  landlord
}
