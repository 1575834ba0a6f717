#!/usr/bin/env python3
# Data that was saved before surveys could be withdrawn still opens, and can be corrected.
import pathlib
import shutil

from harness import Client, running_server

# That server wrote this, from README.md's example and one pending survey. It can't be made again
# by a later one.
shutil.unpack_archive(pathlib.Path(__file__).with_name("before_withdrawals.tar.gz"))

with running_server():
    client = Client()
    client.expect(
        "SURVEYS",
        "COMMITTED lead-line 1931-06-02 C offset=0.00 revision=2",
        "COMMITTED multibeam 2026-09-14 A1 offset=-1.20 revision=4",
        "PENDING check 2026-12-28 B offset=0.00 revision=5",
        "OK revision=5",
    )
    client.expect("REVIEW check", "OK revision=5 deeper=0")
    client.expect("WITHDRAW multibeam 4", "OK revision=6")

with running_server():
    client = Client()
    client.expect_error("COMMIT check 5", "stale")
    client.expect("COMMIT check 6", "OK revision=7")
    client.expect(
        "CELL 15 5",
        "DEPTH 10 0 7.70 15.00 5.00 check 2026-12-28 B",
        "COUNTS 7.70 15.00 5.00 check 2026-12-28 B covered",
        "SUPERSEDED 3.10 15.00 5.00 lead-line 1931-06-02 C covered by=check",
        "WITHDRAWN 7.65 17.00 3.00 multibeam 2026-09-14 A1 covered",
        "OK revision=7",
    )
