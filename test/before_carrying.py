#!/usr/bin/env python3
"""Starts the built server on seasons that were saved before starts could be carried over.

The build of commit 6712b4e wrote before_carrying.zip. Winter has ended with Ann on 151, Bo on 81,
Cy on 131 and Di on 86. Spring opened on 111, and Ann has challenged Ed.
"""
from built_server import Account, running_server, starts

with running_server("before_carrying.zip"):
    lee, ann, ed = Account("landlord"), Account("ann"), Account("ed")
    assert starts(lee.call("standings/of_season", number=1)) == {"Ann": 151, "Bo": 81, "Cy": 131, "Di": 86}
    level = dict.fromkeys(["Ann", "Bo", "Cy", "Di", "Ed", "Landlord"], 111)
    assert starts(lee.call("standings/latest")) == level

    terms = lee.call("seasons/plan")["terms"]
    assert terms["limits"]["carries_starts"] is False
    carrying = terms | {"limits": terms["limits"] | {"carries_starts": True}}
    refusal = lee.call("seasons/change", status=400, number=2, typed={"was": terms, "now": carrying})
    assert "once the season's first challenge is made" in str(refusal), refusal
    assert starts(lee.call("standings/latest")) == level

    # The season after can carry over what this one ends on.
    game_id = ann.call("account/me")["game_id"]
    ed.call("moves/accept", seen={"id": game_id, "revision": 0})
    ann.call("moves/throw", seen={"id": game_id, "revision": 1}, total=111)
    ed.call("moves/confirm", seen={"id": game_id, "revision": 2})
    lee.call("seasons/end", number=2)
    lee.call("seasons/open", terms=carrying | {"name": "Summer"})
    assert starts(lee.call("standings/latest")) == level | {"Ann": 141, "Ed": 96}
