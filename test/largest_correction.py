#!/usr/bin/env python3
# Replaces and withdraws surveys of the largest size in the built server, with a kill after each.
from harness import Client, running_server

# A survey may have a million cells. These lie where coordinates take the most room.
SIDE = 1000
WEST = SOUTH = 9_980_000
NORTH = SOUTH + 10 * SIDE
COUNTS = "covered=1000000 sounded=1000000 surveyed=1000000"

# The replacement lies half a survey to the east, so this is in both.
MIDDLE = WEST + 5 * SIDE
POINT = f"{MIDDLE}.55 {SOUTH}.55"


def load(client, header, west, depth):
    client.expect(f"BEGIN {header}", "OK")
    client.expect(f"COVER {west} {SOUTH} {west + 10 * SIDE} {NORTH}", "OK")
    for east in range(west, west + 10 * SIDE, 10):
        soundings = (f"{east}.55 {north}.55 {depth}" for north in range(SOUTH, NORTH, 10))
        client.expect("SOUND " + " ".join(soundings), "OK")


def replace(client):
    load(client, "bad 2020-01-01 B 0", WEST, "11000.01")
    client.expect("SUBMIT", f"OK revision=1 {COUNTS}")
    client.expect("COMMIT bad 1", "OK revision=2")

    load(client, "fix 2020-01-01 B 0 REPLACES bad", MIDDLE, "11999.99")
    client.expect("SUBMIT", f"OK revision=3 {COUNTS}")
    client.expect("REVIEW fix", "OK revision=3 deeper=500000 lost=500000")
    client.expect("COMMIT fix 3", "OK revision=4")
    assert client.count_rows("LOST") == 500_000


def withdraw(client):
    client.expect("REVIEW WITHOUT fix", "OK revision=4 deeper=0 lost=1000000")
    client.expect("WITHDRAW fix 4", "OK revision=5")


def find_nothing_left(client):
    client.expect(
        f"CELL {POINT}",
        f"UNKNOWN {MIDDLE} {SOUTH}",
        f"WITHDRAWN 11000.01 {POINT} bad 2020-01-01 B covered",
        f"WITHDRAWN 11999.99 {POINT} fix 2020-01-01 B covered",
        "OK revision=5",
    )
    [status] = client.ask(f"LEAST 10000 {WEST + 7500} {SOUTH + 5000}")
    assert status.startswith("OK revision=5 surveyed=0 "), status


for step in [replace, withdraw, find_nothing_left]:
    with running_server():
        step(Client())
