import test_tabs { css }
import server/scenarios { becomes_true }
import ./helpers {
  beat, challenged, change_winter, double_limits, game_after, landlord_called, open_season, refusal,
  regular, signed_in, test_limits, winter,
}
import ./main { play }
import ./moves

with scenarios

test "the next season opens only once the last has ended" {
  play(() => {
    landlord = open_season()
    spring = Server.seasons.open(Terms { name: "Spring", limits: test_limits })
    expect refusal(landlord, spring) == "A season is already running. End that one first."
    landlord.send(Server.seasons.end(1))
    landlord.send(spring)
    expect landlord.send(Server.seasons.plan()).running == 2
  })
}

test "a screen that still shows last season can't change or end either one" {
  play(() => {
    landlord = open_season()
    landlord.send(Server.seasons.end(1))
    _ = open_season("Spring")
    expect refusal(landlord, Server.seasons.end(1)) == "Winter has already ended."
    change = Server.seasons.change(1, Edit.of(winter(), winter(handicap.usual_limits)))
    expect landlord.send(change) fails e and e.message == "Winter has already ended."
    expect landlord.send(Server.seasons.plan()).running == 2
  })
}

test "an edit from a screen that still shows the old limits doesn't undo the new ones" {
  play(() => {
    (first, second) = (open_season(), landlord_called("ann"))
    newer = Limits { ..test_limits, longest: 201 }
    expect change_winter(first, test_limits, newer) == ""
    expect change_winter(second, test_limits, Limits { ..test_limits, longest: 171 }) != ""
    expect first.send(Server.seasons.plan()).terms.limits == newer
  })
}

test "a regular can't open, change or end a season" {
  play(() => {
    ann = regular("ann")
    expect refusal(ann, Server.seasons.open(winter())) == "Only the landlord can do that."
    _ = open_season()
    change = Server.seasons.change(1, Edit.of(winter(), winter(handicap.usual_limits)))
    expect ann.send(change) fails e and e.kind is :forbidden
    expect refusal(ann, Server.seasons.end(1)) == "Only the landlord can do that."
  })
}

test "only a landlord changes the finish, and a double is needed from 2 to 9,999" {
  play(() => {
    lee = open_season()
    expect change_winter(regular("Ann"), test_limits, double_limits)
      == "Only the landlord can do that."
    start = each(1, 2, 9_999, 10_000)
    limits = `"shortest":81,"opening":101,"longest":151,"win_step":30,"loss_step":15`
    was = "\{\"name\":\"Winter\",\"limits\":\{{limits}}}"
    now = was.replace("}}", ",\"finish\":\{\"double_from\":{start}}}}")
    body = "\{\"number\":1,\"typed\":\{\"was\":{was},\"now\":{now}}}"
    reply = lee.post("/_calls/seasons/change", body)
    finish = lee.send(Server.seasons.plan()).terms.limits.finish
    if start is 2 | 9_999 {
      expect reply.status() == 200 and finish == :double_from(start)
    } else {
      expect reply.contains("Choose a start from 2 to 9,999.") and finish is :any_dart
    }
  })
}

test "new limits can't move anyone's start, or leave it outside them" {
  play(() => {
    (landlord, ann, bo) = (open_season(), regular("Ann"), regular("Bo"))
    beat(ann, bo)
    outside = "Someone's start is already outside those limits. Only a game can move it."
    expect change_winter(landlord, test_limits, Limits { ..test_limits, longest: 130 }) == outside
    expect change_winter(landlord, test_limits, Limits { ..test_limits, shortest: 87 }) == outside
    expect change_winter(landlord, test_limits, Limits { ..test_limits, opening: 111 })
      .starts_with("The opening")
    expect change_winter(landlord, test_limits, Limits {
      ..test_limits,
      shortest: 86,
      longest: 131,
    }) == ""

    expect challenged(ann, bo).left() == (131, 86)
  })
}

test "a game moves starts by the steps that apply when it's confirmed" {
  play(() => {
    (landlord, ann, bo) = (open_season(), regular("Ann"), regular("Bo"))
    fixture = game_after(ann, bo, [101])
    expect change_winter(landlord, test_limits, Limits { ..test_limits, win_step: 5 }) == ""
    bo.send(Server.moves.confirm(fixture.seen()))
    expect challenged(ann, bo).left() == (106, 86)
  })
}

test "a season ends once its games are over, and everyone begins the next one level" {
  play(() => {
    (landlord, ann, bo) = (open_season(), regular("Ann"), regular("Bo"))
    fixture = game_after(ann, bo, [101])
    expect refusal(landlord, Server.seasons.end(1)).starts_with("A game is still open.")
    landlord.send(Server.moves.confirm(fixture.seen()))
    landlord.send(Server.seasons.end(1))
    expect challenged(ann, bo) fails e and e.message.starts_with("No season is running.")
    _ = open_season("Spring")
    expect challenged(ann, bo).left() == (101, 101)
  })
}

// ## Through the page

test "the landlord opens a season, and is told if its limits don't make sense" with test_tabs {
  play(() => {
    tab = signed_in("landlord").open_tab("/landlord")
    expect tab.value("Season's name") == "Season 1" and tab.value("Opening start") == "301"
    tab.type("Season's name", "Winter")
    tab.type("Opening start", "101")
    tab.click("Open the season")
    expect tab.has_text(
      css("form"),
      "The opening start has to be between the shortest and the longest.",
    )

    tab.type("Shortest start", "81")
    tab.type("Longest start", "151")
    tab.type("A win adds", "30")
    tab.type("A loss takes off", "15")
    tab.click("Open the season")
    expect tab.address() == "/"
    expect signed_in("landlord").send(Server.seasons.plan()).terms == winter()
  })
}

test "the landlord changes the limits, and ends the season once they're sure" with test_tabs {
  play(() => {
    landlord = open_season()
    beat(regular("Ann"), regular("Bo"))
    tab = landlord.open_tab("/landlord")
    expect tab.is_disabled("Opening start")
    tab.type("Longest start", "121")
    tab.click("Save")
    expect tab.has_text(css("form"), "Someone's start is already outside those limits.")
    tab.type("Longest start", "201")
    tab.click("Save")
    expect landlord.send(Server.seasons.plan()).terms.limits.longest == 201

    tab.click("End the season")
    tab.click("Cancel")
    expect landlord.send(Server.seasons.plan()).running == 1
    tab.click("End the season")
    tab.click("End it")
    tab.click("Limits")
    expect tab.value("Season's name") == "Season 2" and tab.value("Longest start") == "201"
  })
}

test "the landlord chooses the finish, which the board and the season's screen show"
    with test_tabs {
  play(() => {
    (landlord, ann) = (signed_in("landlord"), regular("Ann"))
    tab = landlord.open_tab("/landlord")
    expect tab.value("Finish") == "any_dart"
    tab.type("Finish", "A double for everyone")
    tab.click("Open the season")
    screens = [ann.open_tab("/"), ann.open_tab("/seasons/1")]
    expect screens.all(screen => screen.is_visible("Finish on a double"))

    tab.click("Limits")
    tab.type("Finish", "Any dart")
    tab.click("Save")
    expect becomes_true(2s, () => screens.all(screen => screen.is_visible("Finish on any dart")))

    tab.type("Finish", "A double from a given start upward")
    for refused in ["1", "10000"] {
      tab.type("Shortest start that needs a double", refused)
      tab.click("Save")
      expect tab.has_text(css("form"), "Choose a start from 2 to 9,999.")
    }

    tab.type("Shortest start that needs a double", "131")
    tab.click("Save")
    shown = "Finish on a double from a start of 131 upward"
    expect becomes_true(2s, () => screens.all(screen => screen.is_visible(shown)))

    // A start that's left in the hidden field doesn't stop another choice.
    tab.type("Shortest start that needs a double", "1")
    tab.type("Finish", "Any dart")
    tab.click("Save")
    expect landlord.send(Server.seasons.plan()).terms.limits.finish is :any_dart
  })
}

test "a later season suggests the last one's finish" with test_tabs {
  play(() => {
    landlord = open_season(limits: Limits { ..test_limits, finish: :double_from(131) })
    landlord.send(Server.seasons.end(1))
    tab = landlord.open_tab("/landlord")
    expect tab.value("Shortest start that needs a double") == "131"
    tab.click("Open the season")
    expect tab.is_visible("Season 2")
      and tab.is_visible("Finish on a double from a start of 131 upward")
  })
}
