#!/usr/bin/env python3
"""Runs the built server with its largest stock, 1,000 racks, and every tube on a list at once."""
import os
import socket
import subprocess
import time
from concurrent.futures import ThreadPoolExecutor

PORT = int(os.environ["PORT"])
RACKS = 1000
CALLERS = 50


def start():
    options = ["--port", str(PORT), "--racks", str(RACKS), "--speed", "1000"]
    server = subprocess.Popen([os.environ["PROGRAM"], *options], stdout=subprocess.PIPE)
    assert server.stdout.readline().startswith(b"listening"), "the server didn't start"
    return server


class Caller:
    def __init__(self):
        self.stream = socket.create_connection(("127.0.0.1", PORT), timeout=60).makefile("rw")

    def ask(self, request):
        """Returns the fields of each line of the reply."""
        self.stream.write(request + "\n")
        self.stream.flush()
        header = self.stream.readline()
        assert header.startswith("OK "), f"{request[:40]}: {header!r}"
        lines = [self.stream.readline() for _ in range(int(header[3:]))]
        return [dict(field.split("=") for field in line.split()) for line in lines]


def barcodes(number):
    """A list takes one tube from each of 96 racks, so that every trip serves 96 lists."""
    return [f"TB{(number + slot) % RACKS + 1:04}{slot + 1:02}" for slot in range(96)]


def submit_share(first):
    caller = Caller()
    for number in range(first, RACKS, CALLERS):
        assert len(caller.ask(f"PICK list-{number} " + " ".join(barcodes(number)))) == 97


def timed(what, work):
    began = time.monotonic()
    result = work()
    print(f"{what}: {time.monotonic() - began:.1f} s", flush=True)
    return result


def submit_all():
    with ThreadPoolExecutor(CALLERS) as pool:
        list(pool.map(submit_share, range(CALLERS)))


def wait_for_picks(caller, racks):
    deadline = time.monotonic() + 120
    while sum(item.get("outcome") == "picked" for item in caller.ask("STATUS list-0")) < racks:
        assert time.monotonic() < deadline, "the robot made too little progress"
        time.sleep(0.05)


server = timed("stocking", start)
try:
    timed("submitting 1,000 lists", submit_all)
    caller = Caller()
    timed("picking", lambda: wait_for_picks(caller, 10))
    before = [caller.ask(f"TUBE {barcode}")[0] for barcode in barcodes(0)]

    server.kill()
    server.wait()
    server = timed("restarting", start)
    caller = Caller()
    for was in before:
        tube = caller.ask(f"TUBE {was['tube']}")[0]
        assert int(was["exposure"]) <= int(tube["exposure"]) <= int(tube["allowance"])
    for number in range(RACKS):
        assert [item["tube"] for item in caller.ask(f"STATUS list-{number}")[1:]] == barcodes(number)

    server.terminate()
    assert server.wait(30) == 0, "the server didn't stop cleanly"
finally:
    server.kill()
