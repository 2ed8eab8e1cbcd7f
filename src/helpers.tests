// What the scenes share.
import calls { ExportCall }
import server/scenarios { TestClient }
import ./account { signed_in }
import ./handicap { Limits }
import ./seasons { Terms }

// The steps differ, so that a test notices if one is used for the other. One turn can win a game.
pub const test_limits = Limits {
  shortest: 81,
  opening: 101,
  longest: 151,
  win_step: 30,
  loss_step: 15,
}

// Returns the landlord, who has opened a season.
pub fn open_season(name: Str = "Winter") -> TestClient {
  landlord = signed_in("landlord")
  landlord.send(Server.seasons.open(Terms { name, limits: test_limits }))
  landlord
}

// Returns what the caller is told, or "" if the call is accepted.
pub fn refusal(caller: TestClient, call: ExportCall<()>) -> Text {
  caller.send(call) catch error { return error.message }
  ""
}
