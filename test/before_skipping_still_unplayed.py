#!/usr/bin/env python3
"""Gets back the starts of a season that was saved as carrying them from an empty one.

The build of commit 07865a1 wrote the zip. Winter has ended with Ann on 151, Bo on 81, Cy on 131 and
Di on 86. Spring had no games. Summer opened ticked on 111, and has had no challenge.
"""
from built_server import Account, running_server, starts

LEVEL = dict.fromkeys(["Ann", "Bo", "Cy", "Di", "Ed", "Lee"], 111)


def save_summer(lee, is_ticked):
    was = lee.call("seasons/plan")["terms"]
    now = was | {"limits": was["limits"] | {"carries_starts": is_ticked}}
    lee.call("seasons/change", number=3, typed={"was": was, "now": now})


def starts_and_source(lee):
    summer = lee.call("standings/latest")
    return starts(summer), summer.get("carried_from")


with running_server("before_skipping_still_unplayed.zip"):
    lee = Account("landlord")
    assert starts_and_source(lee) == (LEVEL, None)
    save_summer(lee, is_ticked=True)
    assert starts_and_source(lee) == (LEVEL, None)
    save_summer(lee, is_ticked=False)
    assert starts_and_source(lee) == (LEVEL, None)
    save_summer(lee, is_ticked=True)
    assert starts_and_source(lee) == (LEVEL | {"Ann": 151, "Cy": 131, "Di": 86, "Bo": 81}, "Winter")
