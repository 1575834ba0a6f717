#!/usr/bin/env python3
# Runs the largest survey, review and corridors through the built server, with a kill in the middle.
import threading
import time

from harness import Client, running_server, stop_cleanly
from samples import MOST_CELLS, SIDE, SOUTH, WEST, load_largest

EAST = NORTH = WEST + 10 * SIDE


def load_surveys(client):
    load_largest(client, "old 1990-01-01 B 0", "11000.01")
    client.submit_and_commit("old", revision=1, cells=MOST_CELLS)

    load_largest(client, "new 2020-01-01 A1 -0.5", "11999.99")
    client.expect(f"SOUND {WEST + 7001} {SOUTH + 3001} 11500", "OK")
    client.submit(revision=3, cells=MOST_CELLS)
    client.expect("REVIEW new", "OK revision=3 deeper=1000000")
    assert client.count_rows("DEEPER") == 1_000_000
    client.expect("COMMIT new 3", "OK revision=4")


def go_over_the_limits(client):
    load_largest(client, "over 2020-01-01 A1 0", "5")
    client.expect_error("SOUND 0 0 5", "too_many_cells")
    client.expect("ROLLBACK", "OK")
    client.expect("BEGIN over 2020-01-01 A1 0", "OK")
    client.expect(f"COVER {WEST} {SOUTH} {EAST} {NORTH}", "OK")
    client.expect_error("COVER 0 0 10 10", "too_many_cells")
    client.expect("ROLLBACK", "OK")


def query_corridors(client):
    client.expect(f"ROUTE 10000 {WEST + 5000} {SOUTH + 5000}", "OK revision=4")
    assert client.count_rows("DEPTH") == 1_000_000

    # A corridor that lies inside the survey has only one cell that's shallower than the rest.
    inside = f"ROUTE 4990 {WEST + 5000} {SOUTH + 5000}"
    client.expect(f"{inside} NEEDS 11999.49", "OK revision=4")
    cell = f"{WEST + 7000} {SOUTH + 3000}"
    point = f"{WEST + 7001}.00 {SOUTH + 3001}.00"
    client.expect("FETCH 10000", f"DEPTH 0 {cell} 11499.50 {point} new 2020-01-01 A1", "OK end")
    client.expect(f"ROUTE 10000 {WEST + 5000} {SOUTH + 5000} NEEDS 11999.5", "OK revision=4")
    assert client.count_rows("DEPTH") == 1_000_000

    # Another client is served all through the largest summary.
    middle = SOUTH + 5000
    replies = []
    request = f"LEAST 10000 {EAST - 79000} {middle} {EAST} {middle}"
    summary = threading.Thread(target=lambda: replies.extend(client.ask(request)))
    other = Client()
    summary.start()
    served = 0
    while summary.is_alive():
        other.expect("CELL 0 0", "UNKNOWN 0 0", "OK revision=4")
        served += 1
        time.sleep(0.02)
    assert served > 10, f"only {served} requests were served during the summary"

    shallowest, status = replies
    assert shallowest.endswith(f" 11499.50 {point} new 2020-01-01 A1"), shallowest
    assert status.startswith("OK revision=4 surveyed=1000000 "), status

    # The most waypoints that fit in a line.
    client.expect("LEAST 0" + " 1 1 2 2" * 8191, "OK revision=4 surveyed=0 unknown=16381")


def mistype_a_year(client):
    load_largest(client, "typo 0226-01-01 A1 0", "3")
    client.submit(revision=5, cells=MOST_CELLS)
    client.expect("REVIEW typo", "OK revision=5 deeper=0 hidden=1000000")


with running_server():
    load_surveys(Client())

with running_server() as server:
    go_over_the_limits(Client())
    query_corridors(Client())
    mistype_a_year(Client())
    stop_cleanly(server)
