#!/usr/bin/env python3
# A discarded survey's memory is freed, though cursors that were opened meanwhile stay open.
from harness import Client, start_server

# The server has room for about ten of these surveys.
MEMORY = "100M"
COLUMNS, ROWS = 50, 1000


def submit_draft(client, revision):
    client.expect("BEGIN draft 2020-01-01 B 0", "OK")
    client.expect(f"COVER 0 0 {10 * COLUMNS} {10 * ROWS}", "OK")
    for column in range(COLUMNS):
        soundings = (f"{10 * column} {10 * row} 5" for row in range(ROWS))
        client.expect("SOUND " + " ".join(soundings), "OK")
    cells = COLUMNS * ROWS
    counts = f"covered={cells} sounded={cells} surveyed={cells}"
    client.expect("SUBMIT", f"OK revision={revision} {counts}")


server = start_server(STET_MEMORY=MEMORY)
try:
    loader = Client()
    pilots = []
    for revision in range(1, 60, 2):
        submit_draft(loader, revision)
        pilots.append(Client(signs_in=False))
        pilots[-1].expect("ROUTE 0 5 5", f"OK revision={revision}")
        loader.expect("DISCARD draft", f"OK revision={revision + 1}")
    for pilot in pilots:
        pilot.expect("FETCH 9", "UNKNOWN 0 0 0", "OK end")
finally:
    server.kill()
