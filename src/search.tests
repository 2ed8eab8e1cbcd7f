// Searches for a request that breaks a rule about starts or seasons. The search in access.tests
// can't reach those, since its set-up leaves a game open and far from won, and changes no season.
import calls { Edit, Seen }
import server/access_test { Customer }
import server/request_search
import server/scenarios { TestClient }
import ./board
import ./games
import ./handicap { Limits }
import ./helpers { beat, game_after, id_of, regular, signed_in }
import ./main { play }
import ./moves
import ./people
import ./seasons { Terms }

with scenarios

// A generated total often wins from such a start, and a game or two reaches a limit.
const tiny_limits = Limits { shortest: 1, opening: 2, longest: 4, win_step: 1, loss_step: 1 }

// A seed takes about half a minute, so the usual 128 would add half an hour to the gate.
type Seed = u8 where it < 8

test "no generated request breaks a rule during a season" (seed: Seed) {
  set_time_limit(10m)
  request_search.run(play, seed, set_up_season, requests: 100)
}

test "no generated request breaks a rule while a win waits to be confirmed" (seed: Seed) {
  set_time_limit(10m)
  request_search.run(play, seed, set_up_won_game, requests: 100)
}

test "no generated request breaks a rule between seasons" (seed: Seed) {
  set_time_limit(10m)
  request_search.run(play, seed, set_up_ended_season, requests: 100)
}

// This is called once or twice on a server. The search replays its requests afterward, so it leaves
// the players free, and the names, limits and starts as they began.
fn set_up_season(name: Str) -> Customer {
  (landlord, player, rival) = (signed_in("landlord"), regular(name), regular("rival-{name}"))
  end_any_season(landlord)
  terms = Terms { name, limits: tiny_limits }
  landlord.send(Server.seasons.open(terms))

  number = running_season(landlord) else panic("a season has just opened")
  tighter = Terms { name, limits: Limits { ..tiny_limits, shortest: 2, longest: 2 } }
  _ = landlord.send(Server.seasons.change(number, Edit.of(terms, tighter)))
  _ = landlord.send(Server.seasons.change(number, Edit.of(tighter, terms)))

  nickname = "big-{name}"
  _ = landlord.send(Server.people.rename(id_of(player), Edit.of(name, nickname)))
  _ = landlord.send(Server.people.rename(id_of(player), Edit.of(nickname, name)))

  abandoned = game_after(player, rival, [2])
  player.send(Server.moves.take_back(abandoned.seen()))
  player.send(Server.moves.ask_to_stop(abandoned.seen()))
  rival.send(Server.moves.call_off(abandoned.seen()))

  beat(player, rival)
  beat(rival, player)
  Customer { people: [landlord, player, rival] }
}

// The starts have moved and a win is waiting, so one request that's wrongly accepted breaks a rule.
fn set_up_won_game(name: Str) -> Customer {
  customer = set_up_season(name)
  (player, rival) = (customer.people[1], customer.people[2])
  beat(rival, player)
  _ = game_after(player, rival, [1]).seen()  // The search takes its stamps from replies.
  customer
}

fn set_up_ended_season(name: Str) -> Customer {
  customer = set_up_season(name)
  end_any_season(customer.people[0])
  customer
}

fn end_any_season(landlord: TestClient) {
  for game in landlord.send(Server.board.open_games()) {
    stamp = landlord.send(Server.games.details(game.id)).stamp
    landlord.send(Server.moves.confirm(Seen.of(stamp)))
  }

  if running_season(landlord) is some(number) { landlord.send(Server.seasons.end(number)) }
}

fn running_season(landlord: TestClient) -> Int? { landlord.send(Server.seasons.plan()).running }
