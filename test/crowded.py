#!/usr/bin/env python3
"""Fills the built server with connections, which is quick when it has few file descriptors."""
import os
import resource
import socket
import subprocess
import time

PORT = int(os.environ["PORT"])
DESCRIPTORS = 256


def limit_descriptors():
    resource.setrlimit(resource.RLIMIT_NOFILE, (DESCRIPTORS, DESCRIPTORS))


def connect():
    return socket.create_connection(("127.0.0.1", PORT), timeout=60).makefile("rw")


def ask(stream):
    stream.write("RACK x\n")
    stream.flush()
    return stream.readline()


server = subprocess.Popen(
    [os.environ["PROGRAM"], "--port", str(PORT)],
    stdout=subprocess.PIPE,
    preexec_fn=limit_descriptors,
)
try:
    assert server.stdout.readline().startswith(b"listening"), "the server didn't start"
    served = []
    while (reply := ask(stream := connect())) == "ERR missing x\n":
        served.append(stream)
        assert len(served) < DESCRIPTORS

    assert reply == "ERR crowded\n", reply
    assert stream.readline() == "", "the connection wasn't closed"
    assert len(served) >= DESCRIPTORS // 2, f"only {len(served)} callers fit"
    assert all(ask(stream) == "ERR missing x\n" for stream in served)

    # There's room again once the server has noticed that a caller has left.
    served.pop().close()
    deadline = time.monotonic() + 30
    while (reply := ask(connect())) == "ERR crowded\n":
        assert time.monotonic() < deadline, "the slot wasn't freed"
        time.sleep(0.05)

    assert reply == "ERR missing x\n", reply
finally:
    server.kill()
