# Starts the built server, and talks to it. The test runner sets PROGRAM and PORT.
import contextlib
import os
import secrets
import shutil
import socket
import subprocess
import time

PORT = int(os.environ["PORT"])
TOKEN = secrets.token_hex(16)


@contextlib.contextmanager
def running_server(**settings):
    """Runs the server on the folder "data", and kills it at the end of the block."""
    process = subprocess.Popen(
        [os.environ["PROGRAM"], "--listen", f"127.0.0.1:{PORT}", "--data", "data"],
        env={**os.environ, "TOKENS": f"tester:{TOKEN}", **settings},
        stdout=subprocess.PIPE,
    )
    try:
        assert process.stdout.readline().startswith(b"listening"), "the server didn't start"
        yield process
    finally:
        process.kill()
        process.wait()


def stop_cleanly(server):
    server.terminate()
    assert server.wait(30) == 0, "the server didn't stop cleanly"


def erase_data():
    shutil.rmtree("data")


class Client:
    def __init__(self, signs_in=True):
        self.socket = socket.create_connection(("127.0.0.1", PORT), timeout=120)
        self.stream = self.socket.makefile("rwb")
        if signs_in:
            self.expect(f"AUTH {TOKEN}", "OK")

    def close(self):
        self.stream.close()
        self.socket.close()

    def send(self, request):
        self.stream.write(request.encode() + b"\n")
        self.stream.flush()

    def read_reply(self, request):
        lines = []
        while not lines or not lines[-1].startswith(("OK", "ERR")):
            line = self.stream.readline()
            assert line, f"no reply to {request[:60]}"
            lines.append(line.decode().rstrip())
        return lines

    def ask(self, request):
        """Returns the reply's lines."""
        began = time.monotonic()
        self.send(request)
        lines = self.read_reply(request)
        seconds = time.monotonic() - began
        if seconds > 0.3:
            print(f"{seconds:.1f} s: {request[:60]}")
        return lines

    def expect(self, request, *expected):
        lines = self.ask(request)
        assert lines == list(expected), f"{request[:60]} gave {lines[:3]}"

    def expect_error(self, request, reason):
        lines = self.ask(request)
        assert lines[0].startswith(f"ERR {reason} "), f"{request[:60]} gave {lines[:3]}"

    def load_block(self, header, columns, rows, *, depth, west=0, south=0, inset=0):
        """Begins a load that covers these cells, and has a sounding in each. That lies `inset`
        meters from the cell's west and south edges."""
        east, north = west + 10 * columns, south + 10 * rows
        self.expect(f"BEGIN {header}", "OK")
        self.expect(f"COVER {west} {south} {east} {north}", "OK")
        endings = [f"{y + inset} {depth}" for y in range(south, north, 10)]
        for x in range(west, east, 10):
            start = f" {x + inset} "
            self.expect("SOUND" + "".join(start + ending for ending in endings), "OK")

    def load_square(self, name, side, west=0):
        """The same, for a survey whose size is all that matters."""
        self.load_block(f"{name} 2020-01-01 A1 0", side, side, depth=10, west=west, inset=1)

    def submit(self, revision, cells):
        """Submits a load that both covers and has a sounding in that many cells."""
        counts = f"covered={cells} sounded={cells} surveyed={cells}"
        self.expect("SUBMIT", f"OK revision={revision} {counts}")

    def submit_and_commit(self, name, revision, cells):
        self.submit(revision, cells)
        self.expect(f"COMMIT {name} {revision}", f"OK revision={revision + 1}")

    def count_rows(self, kind):
        """Fetches all of the cursor, and counts its rows of that kind."""
        count = 0
        while True:
            *rows, status = self.ask("FETCH 10000")
            count += sum(row.startswith(kind) for row in rows)
            if status != "OK more":
                assert status == "OK end", status
                return count


def wait_for_a_place(patience):
    """Connects until the server isn't busy. Returns the client, and its reply to CELL 5 5."""
    deadline = time.monotonic() + patience
    while True:
        client = Client(signs_in=False)
        reply = client.ask("CELL 5 5")
        if not reply[0].startswith("ERR busy "):
            return client, reply
        client.close()
        assert time.monotonic() < deadline, "the place of a client that left wasn't freed"
        time.sleep(0.1)
