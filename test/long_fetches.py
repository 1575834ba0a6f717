#!/usr/bin/env python3
# However a route's fetches are cut up, by their counts or by the deep water that they pass, each
# stops where it should, and together they give every row in order before OK end.
import random

from harness import Client, running_server

MOST_LEFT_OUT = 1_000_000

# A channel's columns are deep, apart from a shoal just west of them. The water beyond is unknown.
DEEP = range(1000)
SHOAL, UNKNOWN = -1, 1000


def commit_channel(client):
    client.expect("BEGIN channel 2020-01-01 A1 0", "OK")
    client.expect("COVER -10 0 10000 10", "OK")
    client.expect("SOUND -5 5 2 " + " ".join(f"{10 * column + 5} 5 30" for column in DEEP), "OK")
    client.submit_and_commit("channel", revision=1, cells=1001)


def cells(turns):
    """Gives the row for each cell of a route that turns at these columns, or None if it's deep."""
    along = 0
    for start, end in zip(turns, turns[1:]):
        step = 1 if start < end else -1
        for column in range(start, end + step, step):
            place = f"{along + 10 * abs(column - start)} {10 * column} 0"
            if column == SHOAL:
                yield f"DEPTH {place} 2.00 -5.00 5.00 channel 2020-01-01 A1"
            else:
                yield None if column in DEEP else f"UNKNOWN {place}"
        along += 10 * abs(end - start)


def next_reply(remaining, count):
    rows, left_out = [], 0
    for row in remaining:
        if row:
            rows.append(row)
        else:
            left_out += 1
        if len(rows) == count or left_out == MOST_LEFT_OUT:
            return rows + ["OK more"]
    return rows + ["OK end"]


def fetch_all(client, turns, next_count):
    waypoints = " ".join(f"{10 * column + 5} 5" for column in turns)
    client.expect(f"ROUTE 0 {waypoints} NEEDS 5", "OK revision=2")
    remaining, reply = cells(turns), []
    while reply[-1:] != ["OK end"]:
        count = next_count()
        reply = next_reply(remaining, count)
        client.expect(f"FETCH {count}", *reply)


def draw_turns(rng):
    """Returns some three million cells, with a few rows far apart."""
    turns = []
    for _ in range(1500):
        turns.append(SHOAL if rng.random() < 0.002 else rng.randrange(3))
        turns.append(UNKNOWN if rng.random() < 0.002 else 999 - rng.randrange(3))
    return turns


with running_server():
    commit_channel(Client())
    pilot = Client(signs_in=False)

    # These leave out 999,999 cells or a million, and then have a row or end.
    for start in [1, 0]:
        for last in [SHOAL, 0]:
            fetch_all(pilot, [start, 999] + [0, 999] * 499 + [last], lambda: 100)

    for seed in range(3):
        rng = random.Random(seed)
        fetch_all(pilot, draw_turns(rng), lambda: rng.choice([1, 2, 10_000, 10_000]))
