#!/usr/bin/env python3
"""Times how long the built server takes to notice real connections that die without closing.

    stet build && slow/dead_connections.py tmp/main

It takes under four minutes, and needs Linux, where a socket can be told to drop every packet.
"""
import ctypes
import socket
import struct
import subprocess
import sys
import time
from concurrent.futures import ThreadPoolExecutor

SO_ATTACH_FILTER, SO_DETACH_FILTER = 26, 27
DROP_ALL = ctypes.create_string_buffer(struct.pack("HBBI", 6, 0, 0, 0))  # BPF's `return 0`


class Client:
    def __init__(self, port):
        self.socket = socket.create_connection(("127.0.0.1", port))
        self.unread = b""

    def send(self, line):
        self.socket.sendall(f"{line}\n".encode())

    def hears(self, marker, seconds=10):
        """Reads until `marker`, and returns false if it doesn't come in time."""
        end = time.monotonic() + seconds
        while marker.encode() not in self.unread:
            self.unread = self.unread[-1000:]
            self.socket.settimeout(max(end - time.monotonic(), 0.001))
            try:
                more = self.socket.recv(1 << 16)
            except socket.timeout:
                return False
            assert more, "the server closed a live connection"
            self.unread += more
        self.unread = self.unread.partition(marker.encode())[2]
        return True

    def die(self):
        time.sleep(1)  # Everything so far is acknowledged first.
        program = struct.pack("HP", 1, ctypes.addressof(DROP_ALL))
        self.socket.setsockopt(socket.SOL_SOCKET, SO_ATTACH_FILTER, program)

    def revive(self):
        self.socket.setsockopt(socket.SOL_SOCKET, SO_DETACH_FILTER, 0)


def gather(port):
    """Returns a host, and the one player at their table."""
    hal, bo = Client(port), Client(port)
    hal.send("host hal")
    assert hal.hears("hosting table ")
    bo.send(f"join {hal.unread[:8].decode()} bo")
    assert bo.hears("rejoin")
    return hal, bo


def seconds_until_left(hal, speech):
    """Each second, the host says as many bytes as `speech` gives for the time so far."""
    start = time.monotonic()
    while (elapsed := time.monotonic() - start) < 220:
        size = speech(int(elapsed))
        for at in range(0, size, 4000):
            hal.send("say " + "x" * min(size - at, 4000))
        if hal.hears("* bo has left.", seconds=1):
            break
    return time.monotonic() - start


def dead(port, speech, low, high):
    hal, bo = gather(port)
    bo.die()
    seconds = seconds_until_left(hal, speech)
    assert low <= seconds <= high, f"noticed after {seconds:.0f} s, not {low} to {high}"
    return f"left after {seconds:.0f} s"


def outage(port, speech, seconds):
    hal, bo = gather(port)
    bo.die()
    if speech:
        hal.send(f"say {speech}")
    time.sleep(seconds)
    bo.revive()
    assert not hal.hears("* bo has left.", seconds=210 - seconds), "a live player lost their place"
    bo.send("say back")
    assert hal.hears("<bo> back")
    return "stayed"


CASES = {
    "one line": (dead, lambda second: 5 * (second == 0), 60, 90),
    "steady talk": (dead, lambda second: 5, 60, 90),
    "a flood": (dead, lambda second: 40_000, 60, 90),
    "a late flood": (dead, lambda second: 40_000 if second >= 45 else 5, 60, 90),
    "nothing on its way": (dead, lambda second: 0, 170, 210),
    "a short outage": (outage, "hello", 40),
    "a longer outage with nothing on its way": (outage, "", 150),
}

command = [sys.argv[1], "--listen", "127.0.0.1:0"]
with subprocess.Popen(command, stdout=subprocess.PIPE, text=True) as server:
    try:
        port = int(server.stdout.readline().rpartition(":")[2])
        with ThreadPoolExecutor(len(CASES)) as pool:
            runs = {name: pool.submit(play, port, *rest) for name, (play, *rest) in CASES.items()}
    finally:
        server.terminate()

for name, run in runs.items():
    print(f"{name}: {'FAILED: ' + repr(run.exception()) if run.exception() else run.result()}")
sys.exit(any(run.exception() for run in runs.values()))
