#!/usr/bin/env python3
"""Fills the built server to its limit of 200,000 tubes, by the longest lines, across kills."""
import os
import socket
import subprocess
import time

PORT = int(os.environ["PORT"])
NEW_TUBES = 104_000
LISTS = [range(first, min(first + 96, NEW_TUBES)) for first in range(0, NEW_TUBES, 96)]


def start(speed):
    options = ["--port", str(PORT), "--racks", "1000", "--speed", str(speed)]
    server = subprocess.Popen([os.environ["PROGRAM"], *options], stdout=subprocess.PIPE)
    assert server.stdout.readline().startswith(b"listening"), "the server didn't start"
    return server, socket.create_connection(("127.0.0.1", PORT), timeout=60).makefile("rw")


def restart(speed):
    server.kill()
    server.wait()
    return start(speed)


def ask(request):
    """Returns the lines of the reply without the "OK", or the "ERR" line."""
    stream.write(request + "\n")
    stream.flush()
    header = stream.readline().strip()
    if not header.startswith("OK "):
        return [header]
    return [stream.readline().strip() for _ in range(int(header[3:]))]


def wait_for(name, stage):
    deadline = time.monotonic() + 240
    while f" stage={stage} " not in ask(f"STATUS {name}")[0]:
        assert time.monotonic() < deadline, f"{name} never got to {stage}"
        time.sleep(0.02)


def list_name(number):
    return f"{number:064}"


def store(number):
    entries = " ".join(f"N{n:015}:999999999+{n:09}" for n in LISTS[number])
    return ask(f"STORE {list_name(number)} {entries}")


server, stream = start(speed=10)
try:
    ask("PICK loan TB000101")
    wait_for("loan", "at_hatch")
    ask("COLLECT loan")
    wait_for("loan", "collected")

    server, stream = restart(speed=1)
    for number, tubes in enumerate(LISTS):
        assert len(store(number)) == 1 + len(tubes)
    assert " stage=queued " in store(len(LISTS) - 1)[0]
    assert ask("STORE more M1:50000+0") == ["ERR full"]
    assert ask("STORE back TB000101+0")[0].startswith("list=back stage=queued ")

    server, stream = restart(speed=1000)
    assert ask("STORE more M1:50000+0") == ["ERR full"]
    wait_for("back", "stored")
    assert ask("STORE more M1:50000+0") == ["ERR full"]
    assert ask("FREEZER")[0].endswith(f" racks_in_vault={1000 + len(LISTS) + 1} unfinished_lists=0")
    for number, tubes in enumerate(LISTS):
        shelved = [line.split(" slot=")[0] for line in ask(f"RACK tray-{number + 2}")[1:]]
        assert shelved == [f"tube=N{n:015} exposure={n + 400} allowance=999999999" for n in tubes]

    server.terminate()
    assert server.wait(30) == 0, "the server didn't stop cleanly"
finally:
    server.kill()
