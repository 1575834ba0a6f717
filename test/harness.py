# Starts the built server, and talks to it. The test runner sets PROGRAM and PORT.
import contextlib
import os
import secrets
import shutil
import socket
import subprocess
import time

PORT = int(os.environ["PORT"])
TOKEN = secrets.token_hex(16)


@contextlib.contextmanager
def running_server(**settings):
    """Runs the server on the folder "data", and kills it at the end of the block."""
    process = subprocess.Popen(
        [os.environ["PROGRAM"], "--listen", f"127.0.0.1:{PORT}", "--data", "data"],
        env={**os.environ, "TOKENS": f"tester:{TOKEN}", **settings},
        stdout=subprocess.PIPE,
    )
    try:
        assert process.stdout.readline().startswith(b"listening"), "the server didn't start"
        yield process
    finally:
        process.kill()
        process.wait()


def stop_cleanly(server):
    server.terminate()
    assert server.wait(30) == 0, "the server didn't stop cleanly"


def erase_data():
    shutil.rmtree("data")


class Client:
    def __init__(self, signs_in=True):
        self.socket = socket.create_connection(("127.0.0.1", PORT), timeout=120)
        self.stream = self.socket.makefile("rwb")
        if signs_in:
            self.expect(f"AUTH {TOKEN}", "OK")

    def close(self):
        self.stream.close()
        self.socket.close()

    def send(self, request):
        self.stream.write(request.encode() + b"\n")
        self.stream.flush()

    def read_reply(self, request):
        lines = []
        while not lines or not lines[-1].startswith(("OK", "ERR")):
            line = self.stream.readline()
            assert line, f"no reply to {request[:60]}"
            lines.append(line.decode().rstrip())
        return lines

    def ask(self, request):
        """Returns the reply's lines."""
        began = time.monotonic()
        self.send(request)
        lines = self.read_reply(request)
        seconds = time.monotonic() - began
        if seconds > 0.3:
            print(f"{seconds:.1f} s: {request[:60]}")
        return lines

    def expect(self, request, *expected):
        lines = self.ask(request)
        assert lines == list(expected), f"{request[:60]} gave {lines[:3]}"

    def expect_error(self, request, reason):
        lines = self.ask(request)
        assert lines[0].startswith(f"ERR {reason} "), f"{request[:60]} gave {lines[:3]}"

    def load_square(self, name, side, west=0, south=0, depth=10, ending="2020-01-01 A1 0"):
        """Loads side by side cells, each with a sounding a meter from its west and south edges."""
        east, north = west + 10 * side, south + 10 * side
        self.expect(f"BEGIN {name} {ending}", "OK")
        self.expect(f"COVER {west} {south} {east} {north}", "OK")
        for x in range(west + 1, east, 10):
            soundings = (f"{x} {y} {depth}" for y in range(south + 1, north, 10))
            self.expect("SOUND " + " ".join(soundings), "OK")

    def count_rows(self, kind):
        """Fetches all of the cursor, and counts its rows of that kind."""
        count = 0
        while True:
            *rows, status = self.ask("FETCH 10000")
            count += sum(row.startswith(kind) for row in rows)
            if status != "OK more":
                assert status == "OK end", status
                return count
