#!/usr/bin/env python3
# SURVEYS is answered the first time, though the store hasn't enough memory to rewrite its log.
from harness import Client, running_server, stop_cleanly

MEMORY = "64M"
SIDES = [300, 300, 150, 150, 150, 150]

LISTED = [f"COMMITTED s{n} 2020-01-01 A1 offset=0.00 revision={2 * n + 2}" for n in range(6)]

with running_server(STET_MEMORY=MEMORY) as server:
    client = Client()
    for n, side in enumerate(SIDES):
        client.load_square(f"s{n}", side, west=10_000 * n)
        client.submit_and_commit(f"s{n}", revision=2 * n + 1, cells=side * side)
    client.expect("SURVEYS", *LISTED, "OK revision=12")
    stop_cleanly(server)

with running_server(STET_MEMORY=MEMORY):
    Client().expect("SURVEYS", *LISTED, "OK revision=12")
