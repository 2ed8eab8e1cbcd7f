import server/scenarios
import ./helpers { open_season, refusal, test_limits }
import ./main { play }
import ./people { invited }

with scenarios

fn winter(limits: Limits = test_limits) -> Terms { Terms { name: "Winter", limits } }

test "the next season opens only once the last has ended" {
  play(() => {
    landlord = open_season()
    spring = Server.seasons.open(Terms { name: "Spring", limits: test_limits })
    expect refusal(landlord, spring) == "A season is already running. End that one first."
    landlord.send(Server.seasons.end(1))
    landlord.send(spring)
    expect landlord.send(Server.seasons.latest())?.number == 2
  })
}

test "a screen that still shows last season can't change or end either one" {
  play(() => {
    landlord = open_season()
    landlord.send(Server.seasons.end(1))
    _ = open_season("Spring")
    expect refusal(landlord, Server.seasons.end(1)) == "Winter has already ended."
    change = Server.seasons.change(1, Edit.of(winter(), winter(handicap.usual_limits)))
    expect landlord.send(change) fails e and e.message == "Winter has already ended."
    expect landlord.send(Server.seasons.latest())?.has_ended == false
  })
}

test "a regular can't open, change or end a season" {
  play(() => {
    (ann, _) = invited("ann")
    expect refusal(ann, Server.seasons.open(winter())) == "Only the landlord can do that."
    _ = open_season()
    change = Server.seasons.change(1, Edit.of(winter(), winter(handicap.usual_limits)))
    expect ann.send(change) fails e and e.kind is :forbidden
    expect refusal(ann, Server.seasons.end(1)) == "Only the landlord can do that."
  })
}
