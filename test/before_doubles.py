#!/usr/bin/env python3
"""Starts the built server on data that was saved before there were finishes, and plays on.

The build of commit 8d8bc88 wrote before_doubles.zip. Cy has beaten Di with a turn of 101, and Ann
is to throw against Bo with 1 left.
"""
from built_server import Account, running_server

with running_server("before_doubles.zip"):
    lee, ann, bo = Account("landlord"), Account("ann"), Account("bo")
    terms = lee.call("seasons/plan")["terms"]
    assert terms["limits"]["finish"] == "any_dart"

    cy = lee.call("standings/latest")["players"][0]
    assert (cy["name"], cy["start"], cy["best_finish"]) == ("Cy", 131, 101)
    [result] = lee.call("games/results", season=1)
    assert (result["winner"], result["winning_total"], result["loser_left"]) == ("Cy", 101, 101)
    assert result.get("winning_double") is None

    doubles = terms | {"limits": terms["limits"] | {"finish": "double_for_all"}}
    lee.call("seasons/change", number=1, typed={"was": terms, "now": doubles})

    game_id = ann.call("account/me")["game_id"]
    game = ann.call("games/details", id=game_id)
    score = game["summary"]["scores"]["home"]
    assert (score["left"], score["needs_double"]) == (1, False)
    ann.call("moves/throw", seen=game["stamp"], total=1)

    game = bo.call("games/details", id=game_id)
    assert game["summary"]["winner"] == "home"
    bo.call("moves/confirm", seen=game["stamp"])

    rematch = ann.call("moves/challenge", opponent_id=bo.id, first="home")
    scores = ann.call("games/details", id=rematch)["summary"]["scores"].values()
    assert [(score["start"], score["needs_double"]) for score in scores] == [(131, True), (86, True)]
