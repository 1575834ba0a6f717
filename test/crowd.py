#!/usr/bin/env python3
# Every client that the server lets in gets its answers, though they all ask at once and read late.
# One more is told that the server is busy, until someone leaves.
import time

from harness import Client, running_server

# Half of the memory is for connections, at 1 MB each.
MEMORY = "64M"
SLOTS = 32

# The longest name and numbers make the longest rows.
NAME = "n" * 64
WEST = SOUTH = -9_990_000
SIDE = 150


def commit_survey(client):
    client.expect(f"BEGIN {NAME} 2020-01-01 A1 0", "OK")
    client.expect(f"COVER {WEST} {SOUTH} {WEST + 10 * SIDE} {SOUTH + 10 * SIDE}", "OK")
    for east in range(WEST, WEST + 10 * SIDE, 10):
        soundings = (f"{east} {north} -11000" for north in range(SOUTH, SOUTH + 10 * SIDE, 10))
        client.expect("SOUND " + " ".join(soundings), "OK")
    client.expect("SUBMIT", "OK revision=1 covered=22500 sounded=22500 surveyed=22500")
    client.expect(f"COMMIT {NAME} 1", "OK revision=2")


def ask_all_at_once(clients, requests):
    """Each client has to get the same replies as one that asks by itself."""
    expected = [clients[0].ask(request) for request in requests]
    assert all(reply[-1].startswith("OK") for reply in expected)
    for client in clients:
        client.send("\n".join(requests))
    time.sleep(2)
    for client in clients:
        for request, reply in zip(requests, expected):
            assert client.read_reply(request) == reply, f"{request[:60]} got another reply"


def come_when_full(clients):
    Client(signs_in=False).expect_error("CELL 5 5", "busy")
    clients.pop().close()
    deadline = time.monotonic() + 30
    while (reply := Client(signs_in=False).ask("CELL 5 5"))[0].startswith("ERR busy "):
        assert time.monotonic() < deadline, "the place of the client that left wasn't freed"
        time.sleep(0.1)
    assert reply == ["UNKNOWN 0 0", "OK revision=2"], reply


middle = f"{WEST + 750} {SOUTH + 750}"
beside = f"{WEST + 750} {SOUTH + 751}"

# These nearly fill a line.
long_route = f"{middle} {beside} " * 1800
most_waypoints = " 1 1 2 2" * 8180

# Each request that needs no token, at its largest in each way: its line, its cursor and its reply.
LARGEST = [
    [f"ROUTE 700 {long_route}"] + ["FETCH 10000"] * 4,
    [f"ROUTE 10000 0 0 9000000 8000000{most_waypoints}", "FETCH 10000"],
    [f"LEAST 0{most_waypoints}"] * 2,
    [f"LEAST 1000 {middle}"],
    [f"CELL {middle}"] * 2000,
]

with running_server(STET_MEMORY=MEMORY):
    clients = [Client(signs_in=index == 0) for index in range(SLOTS)]
    commit_survey(clients[0])
    for requests in LARGEST:
        ask_all_at_once(clients, requests)
    come_when_full(clients)
