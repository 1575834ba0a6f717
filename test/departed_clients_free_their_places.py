#!/usr/bin/env python3
# Fetches whose clients have gone don't keep the server full.
import socket
import struct

from harness import Client, running_server, wait_for_a_place
from samples import ENDLESS, commit_deep_survey

MEMORY = "64M"
PLACES = 32

# A million cells for each place take about half a minute, and the whole routes would take hours.
PATIENCE = 240


def fetch_and_leave(resets, fetches=1):
    client = take_a_place()
    client.expect(ENDLESS, "OK revision=2")
    client.send("\n".join(["FETCH 1"] * fetches))
    if resets:
        client.socket.setsockopt(socket.SOL_SOCKET, socket.SO_LINGER, struct.pack("ii", 1, 0))
    client.close()


def take_a_place():
    client, reply = wait_for_a_place(PATIENCE)
    assert reply == [
        "DEPTH 0 0 30.00 1.00 1.00 deep 2020-01-01 A1",
        "COUNTS 30.00 1.00 1.00 deep 2020-01-01 A1 covered",
        "OK revision=2",
    ], reply
    return client


def wait_for_every_place():
    for client in [take_a_place() for _ in range(PLACES)]:
        client.close()


with running_server(STET_MEMORY=MEMORY):
    loader = Client()
    commit_deep_survey(loader)
    loader.close()
    for index in range(PLACES):
        fetch_and_leave(resets=index % 2 == 0)
    wait_for_every_place()

    # Nor can a client keep its place by sending all of its fetches ahead.
    for resets in [False, True]:
        fetch_and_leave(resets, fetches=1000)
    wait_for_every_place()
