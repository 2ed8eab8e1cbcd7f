#!/usr/bin/env python3
"""Starts the built server on data that was saved before starts were carried past an empty season.

That build also allowed names that are now refused, and didn't record who sent an invitation.

The build of commit 07865a1 wrote the zip. Winter has ended with Ann on 151, Bo on 81, Cy on 131 and
Di on 86. Spring had no games. Summer opened ticked on 111, and Bo has beaten Di. Ed is called
"An n", and Cy's name is U+FFF9 alone. Mo, a landlord, has invited Max and Nia.
"""
from built_server import Account, running_server, starts

CY, ED = "\ufff9", "An n"

with running_server("before_skipping_empty_seasons.zip"):
    lee, mo, cy, ed = (Account(name) for name in ["landlord", "mo", "cy", "ed"])
    winter = lee.call("standings/of_season", number=1)
    assert starts(winter) == {"Ann": 151, "Bo": 81, CY: 131, "Di": 86}
    assert winter["season"]["lead"] == {"names": ["Ann"], "start": 151}

    # Summer carried nothing, and editing its terms doesn't make it.
    level = dict.fromkeys(["Ann", CY, ED, "Landlord", "Mo", "Max", "Nia"], 111)
    terms = lee.call("seasons/plan")["terms"]
    for _ in range(2):
        summer = lee.call("standings/latest")
        assert starts(summer) == level | {"Bo": 141, "Di": 96}
        assert summer["limits"]["carries_starts"] and summer.get("carried_from") is None
        assert lee.call("seasons/plan").get("source_name") is None
        terms = lee.call("seasons/change", number=3, typed={"was": terms, "now": terms | {"name": "June"}})

    # The saved names are compared by today's rule, and their owners can be barred and renamed.
    refusal = lee.call("people/rename", status=400, id=mo.id, name={"was": "Mo", "now": "A.N.N."})
    assert "already goes by that name" in str(refusal), refusal
    for person, was, now in [(cy, CY, "Cy"), (ed, ED, "Ed")]:
        for is_disabled in [True, False]:
            lee.call("people/set_disabled", id=person.id, is_disabled=is_disabled)
        assert lee.call("people/rename", id=person.id, name={"was": was, "now": now}) == now

    # An earlier invitation has no sender until it's sent again.
    mo.call("people/invite", name="Nia", email="nia@example.com", role="regular")
    lee.call("people/set_disabled", id=mo.id, is_disabled=True)
    assert [person["name"] for person in lee.call("people/list") if person["is_invited"]] == ["Max"]

    lee.call("seasons/end", number=3)
    lee.call("seasons/open", terms=terms | {"name": "Autumn"})
    autumn = lee.call("standings/latest")
    assert autumn["carried_from"] == "June"
    assert starts(autumn) == dict.fromkeys(["Ann", "Cy", "Ed", "Landlord", "Max"], 111) | {"Bo": 141, "Di": 96}
