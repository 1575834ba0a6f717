#!/usr/bin/env python3
# SURVEYS is answered the first time, though the store hasn't enough memory to rewrite its log.
from harness import Client, start_server

MEMORY = "64M"
SIDES = [300, 300, 150, 150, 150, 150]

LISTED = [f"COMMITTED s{n} 2020-01-01 A1 offset=0.00 revision={2 * n + 2}" for n in range(6)]

server = start_server(STET_MEMORY=MEMORY)
try:
    client = Client()
    for n, side in enumerate(SIDES):
        client.load_square(f"s{n}", side, west=10_000 * n)
        counts = f"covered={side**2} sounded={side**2} surveyed={side**2}"
        client.expect("SUBMIT", f"OK revision={2 * n + 1} {counts}")
        client.expect(f"COMMIT s{n} {2 * n + 1}", f"OK revision={2 * n + 2}")
    client.expect("SURVEYS", *LISTED, "OK revision=12")

    server.terminate()
    assert server.wait(30) == 0, "the server didn't stop cleanly"
    server = start_server(STET_MEMORY=MEMORY)
    Client().expect("SURVEYS", *LISTED, "OK revision=12")
finally:
    server.kill()
