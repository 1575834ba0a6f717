#!/usr/bin/env python3
# Other clients are served while several routes pass more deep water than they could in minutes.
import contextlib
import threading
import time

from harness import Client, running_server
from samples import ENDLESS, commit_deep_survey

# The requests below take a fraction of this. The listener may hold a new client for 5 s.
PATIENCE = 4


def promptly(visit):
    began = time.monotonic()
    result = visit()
    seconds = time.monotonic() - began
    assert seconds < PATIENCE, f"{visit.__name__} took {seconds:.1f} s"
    return result


def begin_endless_fetch():
    """Sends fetches ahead. Returns a thread that ends when one gives anything but OK more."""
    client = Client(signs_in=False)
    client.expect(ENDLESS, "OK revision=2")
    client.send("\n".join(["FETCH 1"] * 1000))

    def read_replies():
        with contextlib.suppress(ConnectionError):  # The server is killed in mid-fetch.
            while client.stream.readline() == b"OK more\n":
                pass

    fetch = threading.Thread(target=read_replies, daemon=True)
    fetch.start()
    return fetch


def summarize():
    *_, status = Client(signs_in=False).ask("LEAST 3000 0 0")
    assert status.startswith("OK revision=2 surveyed=40000 "), status


def send_ahead():
    """A reply doesn't wait for the fetch that was sent behind its request."""
    client = Client(signs_in=False)
    client.send(f"{ENDLESS}\nFETCH 1")
    assert client.read_reply(ENDLESS) == ["OK revision=2"]


def commit_wreck():
    client = Client()
    client.expect("BEGIN wreck 2021-01-01 D 0", "OK")
    client.expect("SOUND 505 5 2", "OK")
    client.expect("SUBMIT", "OK revision=3 covered=0 sounded=1 surveyed=0")
    client.expect("REVIEW wreck", "OK revision=3 deeper=0")
    client.expect("COMMIT wreck 3", "OK revision=4")


def find_wreck():
    client = Client(signs_in=False)
    client.expect("ROUTE 100 -800 5 800 5 NEEDS 5", "OK revision=4")
    client.expect("FETCH 9", "DEPTH 1305 500 0 2.00 505.00 5.00 wreck 2021-01-01 D", "OK end")


with running_server():
    commit_deep_survey(Client())

    # A listener only holds newcomers back once it has been busy for some seconds.
    fetches = [begin_endless_fetch()]
    time.sleep(6)
    for _ in range(4):
        fetches.append(promptly(begin_endless_fetch))
        promptly(summarize)
    for visit in [send_ahead, commit_wreck, find_wreck]:
        promptly(visit)

    # They keep passing the wreck's cell, but it was committed after they were opened.
    time.sleep(2)
    assert all(fetch.is_alive() for fetch in fetches), "a fetch gave a row, or a route ended"
