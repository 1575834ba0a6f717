#!/usr/bin/env python3
# The largest survey can be loaded again and again, though each one is reviewed and then discarded.
from harness import Client, running_server

# The server has no room to load one of these while it still has another.
with running_server(STET_MEMORY="512M"):
    client = Client()
    for revision in [1, 3, 5]:
        client.load_square("a", 1000)
        client.submit(revision, cells=1_000_000)
        client.expect("REVIEW a", f"OK revision={revision} deeper=0")
        client.expect("DISCARD a", f"OK revision={revision + 1}")
