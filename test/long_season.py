#!/usr/bin/env python3
"""Plays a long season through the built server, kills it, and checks the standings after a restart.

It then carries the starts over to a second season, and plays on.
The starts, points and finishes that it expects come from its own count.
GAMES sets the season's length.
"""
import os
import random
import time

from built_server import PASSWORD, Account, Client, running_server, wait_for_log

GAMES = int(os.environ.get("GAMES", 1000))
NAMES = ["ann", "bo", "cy", "di", "ed", "flo"]
LIMITS = {"shortest": 241, "opening": 301, "longest": 421, "win_step": 20, "loss_step": 15}
DOUBLE_FROM = 321

DARTS = {0, 25, 50} | {bed * ring for bed in range(1, 21) for ring in (1, 2, 3)}
TWO_DARTS = {first + second for first in DARTS for second in DARTS}
DOUBLES = [({"bed": bed}, 2 * bed) for bed in range(1, 21)] + [("bull", 50)]


class Player(Account):
    def __init__(self, name):
        super().__init__(name)
        self.start = LIMITS["opening"]
        self.points = 0
        self.best_finish = None


def invite_regulars(landlord):
    for count, name in enumerate(NAMES, 1):
        landlord.call("people/invite", name=name, email=f"{name}@example.com", role="regular")
        code = wait_for_log(r"/reset#([\w-]+)", count)
        Client().call("reset/set_password", code=code, password=PASSWORD)
    return [Player(name) for name in NAMES]


def choose_answer(total, dice):
    hits = [{"hit": double} for double, points in DOUBLES if total - points in TWO_DARTS]
    return dice.choice(hits) if hits and dice.random() < 0.7 else "no_double"


def play_game(thrower, watcher, dice):
    game_id = thrower.call("moves/challenge", opponent_id=watcher.id, first="home")
    seen = {"id": game_id, "revision": 0}

    def move(player, name, **arguments):
        player.call(f"moves/{name}", seen=seen, **arguments)
        seen["revision"] += 1

    move(watcher, "accept")
    left = {thrower: thrower.start, watcher: watcher.start}
    while left[watcher] > 0:
        goes_out = left[thrower] <= 120 and dice.random() < 0.6
        total = left[thrower] if goes_out else dice.randrange(141)
        after, needs_double = left[thrower] - total, thrower.start >= DOUBLE_FROM
        answer = choose_answer(total, dice) if needs_double and after == 0 else None
        move(thrower, "throw", total=total, answer=answer)
        if after >= (2 if needs_double else 0) or answer not in (None, "no_double"):
            left[thrower] -= total
            thrower.points += total
        thrower, watcher = watcher, thrower

    winner, loser = watcher, thrower
    move(loser, "confirm")
    winner.best_finish = max(winner.best_finish or 0, total)
    winner.start = min(winner.start + LIMITS["win_step"], LIMITS["longest"])
    loser.start = max(loser.start - LIMITS["loss_step"], LIMITS["shortest"])


def check_standings(landlord, players, season, games):
    began = time.monotonic()
    standings = landlord.call("standings/latest")
    print(f"The standings of {games} games took {(time.monotonic() - began) * 1000:.0f} ms.")

    rows = standings["players"]
    shown = {row["player_id"]: (row["start"], row["points"], row.get("best_finish")) for row in rows}
    assert shown == {one.id: (one.start, one.points, one.best_finish) for one in [landlord, *players]}
    assert standings["season"]["lead"]["start"] == max(player.start for player in players)
    assert len(landlord.call("games/results", season=season)) == games


with running_server():
    landlord = Player("landlord")
    players = invite_regulars(landlord)
    limits = LIMITS | {"finish": {"double_from": DOUBLE_FROM}}
    landlord.call("seasons/open", terms={"name": "Winter", "limits": limits})
    dice = random.Random(1)
    for _ in range(GAMES):
        play_game(*dice.sample(players, 2), dice)

with running_server():
    check_standings(landlord, players, 1, GAMES)

    landlord.call("seasons/end", number=1)
    winter = landlord.call("standings/of_season", number=1)
    landlord.call("seasons/open", terms={"name": "Spring", "limits": limits | {"carries_starts": True}})
    for player in players:
        player.points, player.best_finish = 0, None
    for _ in range(GAMES // 10):
        play_game(*dice.sample(players, 2), dice)

    check_standings(landlord, players, 2, GAMES // 10)
    assert landlord.call("standings/of_season", number=1) == winter
