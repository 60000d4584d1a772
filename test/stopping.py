#!/usr/bin/env python3
"""Stops the built server by three real signals, and checks that a waiting tray keeps its time."""
import os
import signal
import socket
import subprocess
import time

PORT = int(os.environ["PORT"])
SPEED = 10


def connect():
    return socket.create_connection(("127.0.0.1", PORT), timeout=60).makefile("rw")


def start(data, speed):
    options = ["--port", str(PORT), "--data", data, "--racks", "1", "--speed", str(speed)]
    server = subprocess.Popen([os.environ["PROGRAM"], *options], stdout=subprocess.PIPE)
    assert server.stdout.readline().startswith(b"listening"), "the server didn't start"
    return server, connect()


def ask(request):
    """Returns the fields of the reply's first line."""
    stream.write(request + "\n")
    stream.flush()
    header = stream.readline()
    assert header.startswith("OK "), f"{request}: {header!r}"
    lines = [stream.readline() for _ in range(int(header[3:]))]
    return dict(field.split("=") for field in lines[0].split())


for stop in [signal.SIGTERM, signal.SIGINT, signal.SIGKILL]:
    server, stream = start(stop.name, SPEED)
    try:
        ask("PICK p TB000101")
        deadline = time.monotonic() + 60
        while ask("STATUS p")["stage"] != "at_hatch":
            assert time.monotonic() < deadline, "the tray never came"
            time.sleep(0.02)

        # The server waits a few seconds for the rest of this line. The reply to the one before it
        # shows that it has arrived.
        bystander = connect()
        bystander.write("FREEZER\nSTAT")
        bystander.flush()
        assert bystander.readline() == "OK 1\n"

        asked_at = time.monotonic()
        had = int(ask("HOLD p")["seconds_left"])
        server.send_signal(stop)
        seconds_run = (time.monotonic() - asked_at) * SPEED
        assert server.wait(30) == (-stop if stop == signal.SIGKILL else 0)

        started_at = time.monotonic()
        server, stream = start(stop.name, 1)
        has = int(ask("STATUS p")["seconds_left"])
        seconds_run += time.monotonic() - started_at

        # One second may fall in any short time, and one more may have been under way.
        assert had - seconds_run - 2 <= has <= had, f"{stop.name}: it had {had}, and has {has}"
    finally:
        server.kill()
        server.wait()
