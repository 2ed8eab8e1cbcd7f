#!/usr/bin/env python3
"""Plays a long season through the built server, kills it, and checks the standings after a restart.

The starts and points that it expects come from its own count. GAMES sets the season's length.
"""
import os
import random
import time

from built_server import PASSWORD, Account, Client, start_server, wait_for_log

GAMES = int(os.environ.get("GAMES", 1000))
NAMES = ["ann", "bo", "cy", "di", "ed", "flo"]
LIMITS = {"shortest": 241, "opening": 301, "longest": 421, "win_step": 20, "loss_step": 15}


class Player(Account):
    def __init__(self, name):
        super().__init__(name)
        self.start = LIMITS["opening"]
        self.points = 0


def invite_regulars(landlord):
    for count, name in enumerate(NAMES, 1):
        landlord.call("people/invite", name=name, email=f"{name}@example.com", role="regular")
        code = wait_for_log(r"/reset#([\w-]+)", count)
        Client().call("reset/set_password", code=code, password=PASSWORD)
    return [Player(name) for name in NAMES]


def play_game(thrower, watcher, dice):
    game_id = thrower.call("moves/challenge", opponent_id=watcher.id, first="home")
    seen = {"id": game_id, "revision": 0}

    def move(player, name, **arguments):
        player.call(f"moves/{name}", seen=seen, **arguments)
        seen["revision"] += 1

    move(watcher, "accept")
    left = {thrower: thrower.start, watcher: watcher.start}
    while left[watcher] > 0:
        goes_out = left[thrower] <= 120 and dice.random() < 0.6
        total = left[thrower] if goes_out else dice.randrange(141)
        move(thrower, "throw", total=total)
        if total <= left[thrower]:
            left[thrower] -= total
            thrower.points += total
        thrower, watcher = watcher, thrower

    winner, loser = watcher, thrower
    move(loser, "confirm")
    winner.start = min(winner.start + LIMITS["win_step"], LIMITS["longest"])
    loser.start = max(loser.start - LIMITS["loss_step"], LIMITS["shortest"])


def check_standings(landlord, players):
    began = time.monotonic()
    standings = landlord.call("standings/latest")
    print(f"The standings of {GAMES} games took {(time.monotonic() - began) * 1000:.0f} ms.")

    shown = {row["player_id"]: (row["start"], row["points"]) for row in standings["players"]}
    assert shown == {player.id: (player.start, player.points) for player in [landlord, *players]}
    assert standings["season"]["lead"]["start"] == max(player.start for player in players)
    assert len(landlord.call("games/results", season=1)) == GAMES


server = start_server()
try:
    wait_for_log(r"ready \d+")
    landlord = Player("landlord")
    players = invite_regulars(landlord)
    landlord.call("seasons/open", terms={"name": "Winter", "limits": LIMITS})
    dice = random.Random(1)
    for _ in range(GAMES):
        play_game(*dice.sample(players, 2), dice)

    server.kill()
    server.wait()
    server = start_server()
    wait_for_log(r"ready \d+")
    check_standings(landlord, players)
finally:
    server.kill()
    server.wait()
