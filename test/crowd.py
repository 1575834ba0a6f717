#!/usr/bin/env python3
# Every client that the server lets in gets its answers, though they all ask at once and read late.
# One more is told that the server is busy, until someone leaves.
import time

from harness import Client, running_server, wait_for_a_place

# Half of the memory is for connections, at 1 MB each.
MEMORY = "64M"
PLACES = 32

# The longest name and numbers make the longest rows.
NAME = "n" * 64
WEST = SOUTH = -9_990_000
SIDE = 150


def commit_survey(client):
    client.load_block(f"{NAME} 2020-01-01 A1 0", SIDE, SIDE, depth=-11000, west=WEST, south=SOUTH)
    client.submit_and_commit(NAME, revision=1, cells=SIDE * SIDE)


def ask_all_at_once(clients, requests):
    """Each client has to get the same replies as one that asks by itself."""
    expected = [clients[0].ask(request) for request in requests]
    assert all(reply[-1].startswith("OK") for reply in expected)
    for client in clients:
        client.send("\n".join(requests))
    time.sleep(2)
    for client in clients:
        for request, reply in zip(requests, expected):
            assert client.read_reply(request) == reply, f"{request[:60]} got another reply"


def come_when_full(clients):
    Client(signs_in=False).expect_error("CELL 5 5", "busy")
    clients.pop().close()
    _, reply = wait_for_a_place(patience=30)
    assert reply == ["UNKNOWN 0 0", "OK revision=2"], reply


middle = f"{WEST + 750} {SOUTH + 750}"
beside = f"{WEST + 750} {SOUTH + 751}"

# These nearly fill a line.
long_route = f"{middle} {beside} " * 1800
most_waypoints = " 1 1 2 2" * 8180

# Each request that needs no token, at its largest in each way: its line, its cursor and its reply.
LARGEST = [
    [f"ROUTE 700 {long_route}"] + ["FETCH 10000"] * 4,
    [f"ROUTE 10000 0 0 9000000 8000000{most_waypoints}", "FETCH 10000"],
    [f"LEAST 0{most_waypoints}"] * 2,
    [f"LEAST 1000 {middle}"],
    [f"CELL {middle}"] * 2000,
]

with running_server(STET_MEMORY=MEMORY):
    clients = [Client(signs_in=index == 0) for index in range(PLACES)]
    commit_survey(clients[0])
    for requests in LARGEST:
        ask_all_at_once(clients, requests)
    come_when_full(clients)
