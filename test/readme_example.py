#!/usr/bin/env python3
# README.md's example runs as it's shown, with the token that it shows.
import pathlib
import re

from harness import Client, running_server

readme = (pathlib.Path(__file__).parent.parent / "README.md").read_text()
[tokens] = re.findall(r"^    TOKENS=(\S+)", readme, re.MULTILINE)
exchanges = re.findall(r"^    > (.*)\n((?:    [^>].*\n)+)", readme, re.MULTILINE)
assert 0 < len(exchanges) == readme.count("\n    > "), "a request is shown without its reply"

with running_server(TOKENS=tokens):
    client = Client(signs_in=False)
    for request, reply in exchanges:
        client.expect(request, *(line.strip() for line in reply.splitlines()))
