import server/access_test { Customer }
import server/request_search
import server/scenarios { anonymous }
import server/two_worlds
import ./helpers {
  beat, challenged, game_after, id_of, joined, landlord_called, open_season, regular, signed_in,
}
import ./main { play }
import ./moves
import ./people

// The regulars share one board, so what this checks is the roles: that a newcomer is refused
// everything but their own account, and a regular whatever is the landlord's. It finds each export
// by itself.
test "each route refuses those who may not use it" with scenarios {
  set_time_limit(5m)
  access_test.run(play_in_season, set_up_users, [
    :shared("/_calls/account/join"),
    :shared("/_calls/reset/*"),
    :shared("/_calls/board/*"),
    :shared("/_calls/games/*"),
    :shared("/_calls/moves/challenge"),
    :shared("/_calls/standings/*"),
  ])
}

test "no generated request breaks a rule or gets a 500" (seed: request_search.Seed) with scenarios {
  set_time_limit(10m)
  request_search.run(play_in_season, seed, set_up_users, requests: 300)
}

// This plays a scene twice, changing only a secret, and fails if any route then sends an outsider
// something different.
test "only the landlord can tell what a regular's email address is" with scenarios {
  set_time_limit(5m)
  two_worlds.run(play, worlds => {
    (landlord, bo) = (open_season(), regular("bo"))
    _ = worlds.secretly_either(
      owner: landlord,
      outsiders: [bo, anonymous()],
      () => landlord.post_call(Server.people.invite("Ann", "ann@example.com", :regular)),
      () => landlord.post_call(Server.people.invite("Ann", "amy@example.com", :regular)),
    )
  })
}

test "a newcomer or a visitor can't tell what's been thrown" with scenarios {
  set_time_limit(5m)
  two_worlds.run(play, worlds => {
    (_, ann, bo, newcomer) = (open_season(), regular("ann"), regular("bo"), joined("cy"))
    seen = game_after(ann, bo, []).seen()
    _ = worlds.secretly(owner: ann, outsiders: [newcomer, anonymous()], () => {
      ann.post_call(Server.moves.throw(seen, 60))
    })
  })
}

// What a role may use comes after `except`, so that a route that's added later is refused too.
const only_for_regulars =
  "/_calls/* except /_calls/account/* /_calls/reset/* /_calls/session /_calls/sign_out"

fn play_in_season(scene: fn()) {
  play(() => {
    _ = open_season()
    scene()
  })
}

// This is called for each of two users, on one server.
fn set_up_users(name: Str) -> Customer {
  (user, landlord) = (regular(name), signed_in("landlord"))
  (newcomer, signed_out) = (joined("new-{name}"), joined("old-{name}"))
  expect signed_out.post("/_calls/sign_out", "").status() == 204
  leaver = landlord_called("left-{name}")
  rival = regular("rival-{name}")
  beat(rival, user)
  user.send(Server.moves.call_off(challenged(rival, user).seen()))
  _ = game_after(rival, user, [60, 45])
  Customer {
    people: [user, rival],
    staff: [copy landlord],
    staff_only: ["/_calls/people/*", "/_calls/seasons/*"],
    refused: [(signed_out, "/_calls/account/me"), (newcomer, only_for_regulars)],
    leavers: [(leaver, landlord.new_call(Server.people.set_disabled(id_of(leaver), true)))],
  }
}
