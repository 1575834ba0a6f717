#!/usr/bin/env python3
# A discarded survey's memory is freed, whatever cursors were opened meanwhile and stay open, and
# they still give their rows.
from harness import Client, erase_data, running_server

# The server has room for about ten of these surveys.
MEMORY = "100M"
COLUMNS, ROWS = 50, 1000
ROUNDS = 30

ROCK = "2.00 1.00 1.00 rocks 2010-01-01 B"
LEDGE = "3.00 -9.00 1.00 rocks 2010-01-01 B"
DEEPER = f"DEEPER 0 0 {ROCK} 5.00 0.00 0.00 draft 2020-01-01 B"

# Each has the rest of the draft's BEGIN, a request, the rest of its OK, and its cursor's rows.
CURSORS = [
    ("2020-01-01 B 0", "ROUTE 0 15 5", "", ["UNKNOWN 0 10 0"]),
    ("2000-01-01 B 0", "REVIEW draft", " deeper=0", []),
    ("2020-01-01 B 0", "REVIEW draft", " deeper=1", [DEEPER]),
    (
        "2020-01-01 B 0 REPLACES rocks",
        "REVIEW draft",
        " deeper=1 lost=1",
        [f"LOST -10 0 {LEDGE}", DEEPER],
    ),
    (
        "2020-01-01 B 0",
        "REVIEW WITHOUT rocks",
        " deeper=0 lost=2",
        [f"LOST -10 0 {LEDGE}", f"LOST 0 0 {ROCK}"],
    ),
]


def commit_rocks(client):
    client.expect("BEGIN rocks 2010-01-01 B 0", "OK")
    client.expect("SOUND 1 1 2  -9 1 3", "OK")
    client.expect("SUBMIT", "OK revision=1 covered=0 sounded=2 surveyed=0")
    client.expect("COMMIT rocks 1", "OK revision=2")


def discard_under_cursors(ending, request, counts, rows):
    loader = Client()
    commit_rocks(loader)
    readers = []
    for revision in range(3, 3 + 2 * ROUNDS, 2):
        loader.load_block(f"draft {ending}", COLUMNS, ROWS, depth=5)
        loader.submit(revision, cells=COLUMNS * ROWS)
        readers.append(Client(signs_in=request.startswith("REVIEW")))
        readers[-1].expect(request, f"OK revision={revision}{counts}")
        loader.expect("DISCARD draft", f"OK revision={revision + 1}")
    for reader in readers:
        reader.expect("FETCH 9", *rows, "OK end")


for cursor in CURSORS:
    print(*cursor[:3])
    with running_server(STET_MEMORY=MEMORY):
        discard_under_cursors(*cursor)
    erase_data()
