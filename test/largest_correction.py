#!/usr/bin/env python3
# Replaces and withdraws surveys of the largest size in the built server, with a kill after each.
from harness import Client, running_server
from samples import INSET, MOST_CELLS, SIDE, SOUTH, WEST, load_largest

# The replacement lies half a survey to the east, so this is in both.
MIDDLE = WEST + 5 * SIDE
POINT = f"{MIDDLE + INSET} {SOUTH + INSET}"


def replace(client):
    load_largest(client, "bad 2020-01-01 B 0", "11000.01")
    client.submit_and_commit("bad", revision=1, cells=MOST_CELLS)

    load_largest(client, "fix 2020-01-01 B 0 REPLACES bad", "11999.99", west=MIDDLE)
    client.submit(revision=3, cells=MOST_CELLS)
    client.expect("REVIEW fix", "OK revision=3 deeper=500000 lost=500000")
    client.expect("COMMIT fix 3", "OK revision=4")
    assert client.count_rows("LOST") == 500_000


def withdraw(client):
    client.expect("REVIEW WITHOUT fix", "OK revision=4 deeper=0 lost=1000000")
    client.expect("WITHDRAW fix 4", "OK revision=5")


def find_nothing_left(client):
    client.expect(
        f"CELL {POINT}",
        f"UNKNOWN {MIDDLE} {SOUTH}",
        f"WITHDRAWN 11000.01 {POINT} bad 2020-01-01 B covered",
        f"WITHDRAWN 11999.99 {POINT} fix 2020-01-01 B covered",
        "OK revision=5",
    )
    [status] = client.ask(f"LEAST 10000 {WEST + 7500} {SOUTH + 5000}")
    assert status.startswith("OK revision=5 surveyed=0 "), status


for step in [replace, withdraw, find_nothing_left]:
    with running_server():
        step(Client())
