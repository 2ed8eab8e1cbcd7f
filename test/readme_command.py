#!/usr/bin/env python3
"""Starts the built server with the settings that README.md shows, and signs in as it says to.

src/first_game.tests follows the rest of its steps.
"""
import pathlib
import re

from built_server import Client, running_server

readme = (pathlib.Path(__file__).parent.parent / "README.md").read_text(encoding="utf-8")
[shown] = re.findall(r"^    (.+) tmp/main$", readme, re.MULTILINE)
[(email, password)] = re.findall(r"sign in as `(.+)` with the password `(.+)`", readme)

with running_server(settings=dict(setting.split("=") for setting in shown.split())):
    landlord = Client()
    landlord.call("account/sign_in", email=email, password=password)
    assert landlord.call("account/me")["role"] == "landlord"
